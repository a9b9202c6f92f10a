# Reviews

## 2027-01-08, of 9b0d129

Two small bugs, both rare, and both against rules that README.md calls only tested. No proved rule broke.

### What was tried

- **In Chromium:** three whole journeys, at 1280x800, 844x390 and 390x800, with random pokes and hushes, each pressed twice. Every frame was checked for skipped stages, heads in shoulders, getting off early, second hushes and wrongly grayed buttons. Also odd and extreme train numbers, a key held while *Hush* loses the focus, two fingers, and every name on a ticket at each size.
- **Without the page:** 2,000 journeys with random rocking, pokes and hushes, in which nobody froze and the longest stop took 8.3 seconds. 11,700 benches with seven kinds of gentle rocking, which all became a heap within 90 seconds. 54,000 rides with *Rock it for me*, half of them with one hush, of which six showed the bugs below.

### Bugs

Both were then seen in page tests. Timing matters, so press the buttons as soon as the page opens. A gap is measured between the drawn edges, and up to 5 units counts as touching, as it does in the project's tests.

**1. A head in the heap can hang in the air for two seconds.**

- *Input:* Open `/?train=2179` at 800x800 and 60 frames a second. Press *Rock it for me* and *Start a journey*. Hush Alex at 9 seconds (9.5 and 10 do too), and hold ← from each warning until the halt.
- *Right:* README.md says of the heap that "no head in it is out of touch for a second".
- *Seen:* The heap is announced as the train brakes for Napford. For the next 2.1 seconds Wren's ticket says "Resting on Eden", while Wren's head is up to 19 units clear of Eden.
- It needs no hush or journey: on `/?train=4497` at 1024x800, with only *Rock it for me*, Charlie's head is off Amari for just over a second, from 40 seconds.

**2. A head that's too heavy can lie on a shoulder unnoticed for more than two and a half seconds.**

- *Input:* Open `/?train=1902` at 800x800 and 30 frames a second. Press *Rock it for me* and *Start a journey*, and hold ← from the first warning until the halt.
- *Right:* SPEC.md has a neighbor accept or shrug off a head by its weight, and README.md says that none that's too heavy lies on a shoulder unnoticed for two and a half seconds.
- *Seen:* From 41 seconds, Toni's head (5.2 kg) is on the shoulder of Sasha (patience for 4.2 kg) for 2.7 seconds. Sasha doesn't react, and Toni's ticket ends up saying "Leaning back on Indy", who's on the other side. At 60 frames a second it lasts 1.7 seconds. One of the random journeys reached 4.2.

### For the owner to decide

1. **A hush can be spent for nothing just before a stop.** Holding ←, as the page advises, makes the ride go still about when the brakes come on, which is when a player most wants a hush. On train 1842 at 1280x800, press *Rock it for me* and *Start a journey*, poke Pat at 15 seconds, hold ← from the warning, and hush Pat two seconds later. The gauge says gentle and the hush is taken. A second later the ticket says "Nodding" and "Hushed", and though the stop is soft, Pat gets off. The ticket for hushing promises sound asleep within a second. The window is about 0.3 seconds, and this is README.md's first open question.
2. ***Hush* is offered for a toppler who's due, though it can't keep them aboard.** On train 1860 at 1280x800 and 10 frames a second, rock and stop softly at Yawnley, poke Quinn, and hush Charlie, who's toppling. The strip says "Hush used", and Charlie gets off at once. This is README.md's second open question.
3. **On a touch screen, *Hush* and *Poke* ignore a second finger.** At 390x800, rock with one finger and tap *Hush* with another. The button is lit, but nothing happens, since Chromium sends no click. Lifting the first finger leaves about two seconds of gentle ride in which to tap.
4. **At 844x390, every *Hush* is below the fold.** Scrolling down to the tickets hides the gauge and the route strip, with its "Hush ready".

## 2027-01-08, a second look, of 02f315e

One small new bug. The code hasn't changed since the review above, so its two bugs are still open.

### What was tried

That review looked mostly at the hush and at gentle rides, so this one looked at the browser around the page, and at rougher play.

- **Input, in Chromium:** Back and Forward, 300 quick presses of *Next train*, the other mouse buttons, a drag that leaves the window or whose passenger gets off, a *Poke* that loses its ticket while ← is held, and a click on each face in a heap with the X-ray on.
- **Screens:** whole journeys at 15 sizes from 320x568 to 1280x800, watching for jumps and cut-off words. Also tickets on touch screens, large type, forced colors with reduced motion, and a leg at 50, 75, 144 and 240 frames a second, which took 25 seconds each time. Starting 300 journeys didn't grow the page.
- **Without the page:** 2,000 benches had a minute of uneven rocking with many pokes and hushes. Each was then a heap within 71 seconds of gentle rocking, and sat up after a poke. 2,000 journeys were rocked, poked and hushed at their stations. Holding ← made every stop soft, and the longest took 8.3 seconds. In both, nobody froze for more than three ticks, no heads changed places, and outside the heap no lifted head counted as resting for more than 0.6 seconds.

### Bugs

**1. An arrow that's held while leaving the page is still held on coming back.**

- *Input:* Come to `/?train=1842` from another page, at 1280x800, and press *Rock it for me*. Hold ←, press the mouse's Back button, let go of ←, and press Forward.
- *Right:* No key is down, so the carriage should rock by itself again. It does if the key is held while changing tabs.
- *Seen:* The carriage stays 62 units left of the middle. *Rock it for me* is lit, but the gauge says still for as long as it was watched, which was nine seconds. Holding → moves the carriage, but it goes back to the left afterward. Pressing ← once more frees it.

### For the owner to decide

1. **Holding a finger on "hold here" makes a hard stop.** At 390x800, press *Rock it for me* and *Start a journey*. Half a second after the warning, press the box beside "hold here" and keep still. That pins the carriage where it was, 37 units to the right, and the stop is hard. The advice does say to drag, but the label reads like a place to press.
2. **A train's newcomers depend on how it's played.** README.md says that "a train always brings the same newcomers". Their names came in the same order, but not their coats or stops. On train 1860 at 1280x800 with *Rock it for me*, Indy boards in green for Snorbury if every stop is hard, and in gray for Nod End if only Napford is soft. Some of that can't be helped, so the sentence may be what should change.
3. **A dozer can stay cheek to cheek with a neighbor who hasn't the patience for them.** README.md says this only of someone who's sitting up. On train 2027 at 1280x800, press *Rock it for me* and *Start a journey*, and hold ← from the warning. For about four seconds Bo (3.4 kg) is pushed against Yuki (patience for 3.1 kg), who doesn't react, while Bo's ticket says "Leaning back on Lou", on the other side. Yuki is resting on Bo, so this may be meant. A slack head that's too heavy touched a neighbor unnoticed for 2.5 seconds in 25 of the 4,000 rides.
4. **Large type doesn't fit a phone.** At 390x800 with the browser's font at 24 pixels, *X-ray* and *Next train* run off the right edge, and the stations' names run together. At 22 pixels nothing runs off.
