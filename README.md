# The Nodding Carriage

This is a toy for a bored commuter. You rock a train carriage until its passengers fall asleep on each other in one breathing heap, and then unravel it with a poke. Each has a jointed spine, held up by muscles that weaken as they sink from awake to drowsy, nodding, dozing and sound asleep.

It's a web page of HTML and SVG, written in Stet. Stet's pages are experimental, and this one has only been tried in Chromium.

## A first ride

You need Stet, and Node 22.15 or later. Run this in the project's folder:

    stet run

1. Open <http://127.0.0.1:8080/?train=1842>. Wren is already dozing, next to Quinn.
2. Press *Rock it for me*. The gauge moves to gentle, and heads start to droop.
3. Wait about a minute, until the page says "One breathing heap. Now poke somebody."
4. Press *Poke* on Quinn's ticket. Quinn wakes, and the start runs along the bench until everyone is sitting up.

To rock it yourself, drag the carriage to and fro, or hold ← and → in turn. Keep it gentle, since rough rocking wakes everyone.

## A journey

On a journey, the aim is to make people sleep through their stops.

1. Press *Start a journey*. Each ticket now names a stop, out of Yawnley, Napford, Dozewell and Snorbury.
2. Rock gently. You have 25 seconds to get people dozing before each station.
3. If someone is too wakeful, press *Hush* on their ticket. You get [one hush](#the-hush) for each leg.
4. When the page warns of the brakes, hold ← until the halt, or drag the carriage's pointer onto the mark. That makes a soft stop, and a hard one would rouse the sleepers.
5. Whoever dozes through their stop is carried past it, and newcomers replace those who get off. A card gives your score at the terminus, Nod End.

## Fine points

### The controls

- A tap on a passenger pokes them, unless it strays more than ten pixels and so becomes a drag.
- Leaving the page or its window lets go of the carriage. A context menu or the ⌘ key lets go of the arrows, since either can hide their release.
- One tap is one press. A second finger can tap any button while the first goes on rocking, even through *Start a journey* and *Next train*. It presses nothing if it strays more than 15 pixels or scrolls the page, and it does nothing on the picture.
- *Next train* brings new passengers, on a ride with no stations. The train's number is their seed, and is kept in the address. The bench has four, five or seven seats, by the window's width when the train arrives.
- *Start a journey* boards the same train afresh, with as many seats, even in mid-journey.
- *X-ray* shows taut muscles as thick and red, and slack ones as thin and blue. In any stage they tighten at a start, under an unwelcome head, while someone keeps to their seat after a shrug, and to bring back a head that's out of place. Someone who's toppling stays limp.
- The ride moves in ticks, 120 to a second, and a frame plays up to 12. Below ten frames a second, the ride and *Rock it for me* fall behind the clock. Times here are the ride's.

### The stations

- The warning comes 20 seconds into a leg, and the brakes at 22. They move bodies and straps, but the gauge and sinking go by the rocking alone.
- A stop is soft if, all through the last second, the ride isn't rough and the carriage is at least 40 units left of the middle. A soft stop rouses nobody, and a hard one rouses deeper sleepers to nodding.
- Someone is due at their own stop and at each station after it. They get off if they're no deeper than nodding at any moment of the first four seconds. Otherwise their ticket says "Missed" and their own stop, however many more they miss.
- A seat is empty from the moment that its passenger starts to stand, and they can't be poked or leaned on. Whoever was resting on them is roused to nodding, and topples for a second and a half. A toppler who's due gets off on catching themselves, or when the four seconds end.
- A newcomer then walks to each empty seat, and anyone slumped in the way is roused to nodding and sits up. The doors stay open for those on foot, and the train leaves full, between 4 and 12 seconds after halting.
- The train's number seeds the stops and the newcomers, but it brings the same newcomers only when it's played the same way. Those who start are bound for the first four stations, at least one for each.
- Nobody gets off or on at the terminus. The card counts those who missed their stop, once each, out of everyone whose stop was one of the first four.

## What is proved, and what is only tested

The simulation's main rules are proved for every train and every way of playing. Nobody skips a stage on the way down, a resting head is answered by its weight and its bearer's patience, and no head passes through a shoulder, which is checked on every move. A heap counts as one until it's disturbed, nobody is lost or let off early, and a journey has one hush for each leg.

How bodies move, and so whether a heap forms at all, is only tested. So is the page, both that it passes the time, the rocking and each poke to the simulation rightly, and that it draws and says what the simulation works out. It's also only tested that nobody outside a heap is roused without a cause, hushed or not.

The rules follow one by one. They hold on a journey or not, and whatever isn't called proved is only tested.

### Each passenger is in exactly one stage of sleep, and sinks one stage at a time

These are proved:

- The stage is worked out from a single number, and no frame takes anyone more than one stage deeper. Waking may skip stages.
- A poke wakes its target, and takes nobody deeper.
- Nobody sinks past nodding while the ride is still, even in mid-hush, though someone who boards dozing may stay so. A carriage that has never been pulled stays still. While the ride is rough, everyone is awake.
- Each stage's muscle tone is lower than the last's.

Only tests show which movements are gentle or rough, that gentle rocking sinks anyone, that a carriage becomes still after it's let go, and that a lower tone lets a spine sag further.

### A neighbor accepts or shrugs off a head by its weight and their own patience

Each ticket shows both figures. Only a head that's resting or leaning back is weighed, so nobody is shrugged off for being leaned on. These are proved:

- A slack head counts as resting once it's found touching the neighbor that it leans toward, and in no other way. A shrug ends the rest. Nobody rests on an empty seat.
- After every tick, each resting head is getting some reaction. It's accepted only if it's within its bearer's patience, and they edge away or start a shrug only if it's beyond. When a poke changes the figures, the reaction follows a tick later.
- A new head is stiffened under, though a sound sleeper doesn't show it. One that's only a little too heavy is edged away from before it's shrugged off, unless it has already waited two seconds.
- A head is accepted or shrugged off within two and a half seconds of landing, even if it bounces or the figures change. If it's in the air just then, it's answered as it lands. Only two seconds away make it a new head.
- Unless the bearer is sound asleep, a head on their other shoulder never hides or weakens a shrug. A toppler shrugs with the shoulder alone.
- After every tick, nobody is leaning back on a neighbor who hasn't the patience for them, or while keeping to their seat after a shrug.
- Weight and patience both grow with each stage, and a heavier head leans with no less. The weight is the share that the neck no longer holds up, rounded down to 100 g, which for a dozer is at least three quarters. A sound sleeper has patience for any head.

Finding which heads are touching is only tested, and so are these:

- "A little" is up to 1.2 kg, and a shrug does throw a head off.
- Someone sleepy leans back on a head that they've accepted, if their own is free and within that neighbor's patience.
- Outside the heap, a head stops resting within 0.6 seconds of lifting off.
- A slack head can be pushed onto the other neighbor. If it's too heavy for them, its owner strains to take it off after a second, without waking, so it's never there unnoticed for two and a half. In 78,000 simulated rides, the longest was 1.6 seconds.
- Someone who's resting on a neighbor doesn't object to that neighbor's head. Someone who holds their own head up can stay cheek to cheek with an impatient neighbor.

### Heads never pass through shoulders

Heads and shoulders are the discs that the X-ray shows, measured to a hundredth of the drawing's unit. People are solid while they stand up and sit down. Hair, hats, ears, sleeves and those who walk in the aisle aren't, and can be drawn over someone who's seated.

The rule is checked on every move. The physics proposes each one, and a check refuses any that would break the rule, or a newcomer who wouldn't fit. These are proved:

- Every body is where that check allowed. After each tick no head overlaps any shoulder, its own included, none has gone to the far side of one, even if both moved, and no disc has changed size.
- A short move into free space is never refused.
- People fit their seats on every train, so making the bench never panics.

Only tests show that the check never freezes anyone on a full bench for a tenth of a second, that people are on their feet before they step into the aisle, and that the picture matches the discs. They read it at every frame of one gentle ride, three pokes of a heap, three rough rides and two newcomers sitting down.

### Gentle rocking ends in one heap

The heap is announced once everyone has lain sound asleep on a neighbor for two seconds, with nobody leaning away from the middle. A sway may lift a head without costing it its place, even as the heap is announced. These are proved, of who counts as resting on whom:

- In the heap, no seat is empty, and everyone is sound asleep and joined to each neighbor.
- From its first tick, only a poke, a rough ride or a hard stop ends it.
- A poke in any seat of the heap sends a start to every other, the nearest first. Whoever it reaches is then no deeper than nodding.

These are only tested:

- A heap forms with smooth rocking or the arrow keys, and it breathes in step.
- A poke's start spreads to all who lie together, takes a third of a second a seat, and sits them up. It goes on after someone stands to get off.
- If a head in the heap hangs for 0.4 seconds, its owner strains to put it back, so none is out of touch for a second. In 28,000 simulated heaps that met the brakes as they formed, the longest was 0.73 seconds.

### Nobody is lost, or gets off early, between stations or while dozing

These are proved:

- Everyone who has boarded is either aboard, just once, or has got off for good. The bench holds just those who are listed as on it, and no seat is given to two people.
- Someone gets off only when they're due, in a station's four seconds, and never at the terminus. They were no deeper than nodding, or a hard stop had just roused them.
- All such people do get off. Only a toppler waits, and not beyond the four seconds.
- Someone counts as having missed their stop just if its four seconds are over and they didn't get off there.
- By the timetable's clock, a leg takes 25 seconds, and its stop is soft just if the timetable was told for a whole second that the carriage was on the mark and the ride wasn't rough. A hard stop leaves nobody deeper than nodding, and a soft one gives no jolt.
- No train leaves a station in under four seconds, with an empty seat, or with anyone on their feet.
- Whoever was resting on someone who stands is left nodding and toppling, and nobody else is disturbed. A poke of an empty seat does nothing.
- A newcomer is bound for a later station, and sits down awake. Their name is new to the journey, and nobody on the bench or leaving at that station has their coat.

The rest of [the stations](#the-stations) is only tested. That includes keeping the timetable's clock, telling it about the carriage, which seat a poke reaches, and the card's sums. It also includes that a newcomer finds room, so that the train leaves. In over 12,000 simulated stops, with every kind of shaking, the longest took 8.7 seconds.

### The hush

A hush sends one person through each stage to sound asleep within a second, and they're then an ordinary sleeper. If the ride goes still first, the hush waits, and goes on only if the ride is gentle again in time. These are proved, and the rules above hold for the hushed too:

- A journey starts with one hush, which comes back just when the train leaves a station. Unused ones don't add up, and one that's given stays spent, whatever comes of it. Without a journey, or from the halt at the terminus, there's no limit.
- A hush is refused for someone who already has to get off, because they're due and no deeper than nodding in the four seconds after the doors open.
- Otherwise it's given just if the ride is gentle, and the seat has someone who isn't sound asleep. One that's refused changes nothing.
- It ends a start or a topple, changes nobody else, and can't disturb a heap.
- It lasts just two seconds, unless they're roused or leave their seat, and they're sound asleep once half a second of that has been gentle.
- No frame and no poke hushes anyone, and nobody who isn't hushed sinks faster than the sleepiest passenger can be rocked down.

Only tests show that a hush waits, that the button fits its ticket and is grayed out just when a hush would be refused, that the ticket says "Hushed" and notes float for as long as one lasts, and that the route strip says "Hush ready" or "Hush used".

### The rest is only tested

Tests cover the nodding, the controls, the page's words and figures, that it fits a phone, and that playing a frame never panics. In Chromium, they tap each button with a second finger, and go Back and Forward with an arrow, the mouse or a finger down, to see that what's been let go holds nothing. Four whole journeys are checked against recorded figures, so that a change to how a ride goes is noticed.

## The code

Run `stet prove` for the proofs, and `stet test --scripts` for the tests, which need Chromium and Python 3. `stet run --watch` rebuilds the page as you edit. The code is in site/src, with each file's tests beside it.

| Files | What they hold |
|-|-|
| rules/ | `sleep`, `manners`, `clearance` and a journey's `timetable` |
| physics/, `floor_plan` | The carriage, the spines, their contacts, and where the seats and doors are |
| `commuters`, `passenger`, `body_language` | Who they are, what's on their minds, and how that moves them |
| `bench`, bench/ | A tick of the whole simulation, and its parts, from pokes to seating |
| `rider`, `journey` | Where each is bound, and getting off and on |
| `bench_claims`, `journey_claims` | The rules of a tick and a frame, and the terms that claims use |
| `hand`, `button`, `ride` | Holding the carriage and letting go, a second finger's taps, and the frame loop |
| drawing/, `app`, `controls`, `roster`, `route`, `words` | What the page shows and says |
| `bench_helpers`, `page_helpers` | What the simulation's tests share, and what the page's do |

The page uses Stet's look and icons, and leaves four parts that might have fitted. extra/data_table sorts and filters rows, but the tickets have to stay side by side in the order of the seats. widgets/shortcuts runs a command when a key is pressed, but the arrows here are held. extra/gestures pans and zooms with any number of fingers, but the carriage follows just one, sideways, and leaves the page free to scroll. widgets/dialog would cover the bench and take its input, which the card at the end mustn't.
