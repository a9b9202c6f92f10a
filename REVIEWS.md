# Reviews

## 2027-01-08, of 9b0d129

Two small bugs, both rare, and both against rules that README.md calls only tested. No proved rule broke.

### What was tried

- **In Chromium:** three whole journeys, at 1280x800, 844x390 and 390x800, with random pokes and hushes, each pressed twice. Every frame was checked for skipped stages, heads in shoulders, getting off early, second hushes and wrongly grayed buttons. Also odd and extreme train numbers, a key held while *Hush* loses the focus, two fingers, and every name on a ticket at each size.
- **Without the page:** 2,000 journeys with random rocking, pokes and hushes, in which nobody froze and the longest stop took 8.3 seconds. 11,700 benches with seven kinds of gentle rocking, which all became a heap within 90 seconds. 54,000 rides with *Rock it for me*, half of them with one hush, of which six showed the bugs below.

### Bugs

Both were then seen in page tests. Timing matters, so press the buttons as soon as the page opens. A gap is measured between the drawn edges, and up to 5 units counts as touching, as it does in the project's tests.

**1. A head in the heap can hang in the air for two seconds.**

- *Input:* Open `/?train=2179` at 800x800 and 60 frames a second. Press *Rock it for me* and *Start a journey*. Hush Alex at 9 seconds (9.5 and 10 do too), and hold ← from each warning until the halt.
- *Right:* README.md says of the heap that "no head in it is out of touch for a second".
- *Seen:* The heap is announced as the train brakes for Napford. For the next 2.1 seconds Wren's ticket says "Resting on Eden", while Wren's head is up to 19 units clear of Eden.
- It needs no hush or journey: on `/?train=4497` at 1024x800, with only *Rock it for me*, Charlie's head is off Amari for just over a second, from 40 seconds.

**2. A head that's too heavy can lie on a shoulder unnoticed for more than two and a half seconds.**

- *Input:* Open `/?train=1902` at 800x800 and 30 frames a second. Press *Rock it for me* and *Start a journey*, and hold ← from the first warning until the halt.
- *Right:* SPEC.md has a neighbor accept or shrug off a head by its weight, and README.md says that none that's too heavy lies on a shoulder unnoticed for two and a half seconds.
- *Seen:* From 41 seconds, Toni's head (5.2 kg) is on the shoulder of Sasha (patience for 4.2 kg) for 2.7 seconds. Sasha doesn't react, and Toni's ticket ends up saying "Leaning back on Indy", who's on the other side. At 60 frames a second it lasts 1.7 seconds. One of the random journeys reached 4.2.

### For the owner to decide

1. **A hush can be spent for nothing just before a stop.** Holding ←, as the page advises, makes the ride go still about when the brakes come on, which is when a player most wants a hush. On train 1842 at 1280x800, press *Rock it for me* and *Start a journey*, poke Pat at 15 seconds, hold ← from the warning, and hush Pat two seconds later. The gauge says gentle and the hush is taken. A second later the ticket says "Nodding" and "Hushed", and though the stop is soft, Pat gets off. The ticket for hushing promises sound asleep within a second. The window is about 0.3 seconds, and this is README.md's first open question.
2. ***Hush* is offered for a toppler who's due, though it can't keep them aboard.** On train 1860 at 1280x800 and 10 frames a second, rock and stop softly at Yawnley, poke Quinn, and hush Charlie, who's toppling. The strip says "Hush used", and Charlie gets off at once. This is README.md's second open question.
3. **On a touch screen, *Hush* and *Poke* ignore a second finger.** At 390x800, rock with one finger and tap *Hush* with another. The button is lit, but nothing happens, since Chromium sends no click. Lifting the first finger leaves about two seconds of gentle ride in which to tap.
4. **At 844x390, every *Hush* is below the fold.** Scrolling down to the tickets hides the gauge and the route strip, with its "Hush ready".
