# The Nodding Carriage

Rock a train carriage until its commuters fall asleep on each other. Each has a jointed spine, held up by muscles that weaken through five stages: awake, drowsy, nodding, dozing and sound asleep. About a minute of gentle rocking leaves the whole bench in one breathing heap, and one poke unravels it. On a journey, the aim is to carry them past their stops.

It's a web page of HTML and SVG, written in Stet. Stet's pages are experimental, and this one has only been tried in Chromium.

    stet run --watch    # serves it at http://127.0.0.1:8080, and needs Node 22.15 or later
    stet test --scripts # the one script needs Python 3
    stet prove

## How to play

- **Rock** by dragging the carriage to and fro, by holding ← and → in turn, or with *Rock it for me*. Left alone, nobody sinks past nodding. Rough rocking wakes everyone. Leaving the page or its window lets go of the carriage. A context menu or the ⌘ key lets go of the arrows, since either can hide their release from the page.
- **Poke** someone by tapping them, or with the button on their ticket. A press that strays more than ten pixels is a drag. The start spreads to everyone in their heap.
- **Hush** someone with the button beside *Poke*. It works while the gauge says gentle, for anyone who isn't sound asleep and doesn't already have to get off, and is grayed out otherwise. They sink through each stage in turn, and are sound asleep within a second, unless something rouses them or the ride goes still first. If it goes still, the hush waits out its two seconds, and goes on only if the ride is gentle again by then. For two seconds, or until they're roused, their ticket says "Hushed" and notes float over them. They're an ordinary sound sleeper, and a hush doesn't spread to their neighbors.
- **A second finger** can tap any button while the first goes on rocking, even through *Start a journey* and *Next train*. One that strays more than 15 pixels, or scrolls the page, presses nothing. On the picture itself, a second finger does nothing.
- **The tickets** show the weight that each person leans with, and the weight that they have patience for. Both grow with sleep. A neighbor stiffens under a head, and then accepts it or shrugs it off. If it's only a little too heavy, they try edging away first. Someone sleepy leans back on a head that they've accepted, if their own head is free and within that neighbor's patience. A head that lifts off and is back within two seconds isn't stiffened under again, and its wait doesn't start over.
- **The heap** is announced once everyone has lain sound asleep on a neighbor for two seconds, with nobody leaning away from the middle. From then on a sway may lift a head, but doesn't cost it its place. If it hangs for 0.4 seconds, its owner strains to put it back.
- ***X-ray*** shows the spines and muscles. Taut muscles are thick and red, and slack ones thin and blue. Whatever the stage, they tighten at a start, under an unwelcome head, while someone keeps to their seat after a shrug, and to bring back a head that's been pushed out of place. Someone who's toppling into a gap stays limp.
- ***Next train*** brings new passengers. The train's number is their seed, and is kept in the address. A bench has four, five or seven seats, by the window's width when the train arrives.

## The journey

*Start a journey* boards the same train afresh, with the same number of seats, even in mid-journey. The aim is to make people sleep through their stops. *Next train* goes back to the ride that has no stations.

- **The route** is Yawnley, Napford, Dozewell, Snorbury and the terminus, Nod End. Each leg takes 25 seconds of the ride's time. The train's number seeds the stops and the newcomers, but a train brings the same newcomers only when it's played the same way. Those who start are bound for the first four stations, at least one for each.
- **Braking.** The warning comes at 20 seconds, and the brakes at 22. The stop is soft if, all through the last second, the ride isn't rough and the carriage is at least 40 units left of the middle. Hold ←, or drag the carriage's pointer onto the mark. A soft stop rouses nobody, and a hard one rouses everyone who's deeper than nodding to nodding. The brakes move bodies and straps, but the gauge and sinking go by the rocking alone.
- **The hush.** A journey starts with one, which comes back each time the train leaves a station. Unused ones don't add up, and one stays spent even if the sleeper is roused straight away, or the ride goes still in mid-hush. It can't be spent on someone who already has to get off, because they're due and no deeper than nodding while the doors are open. Hushing any other toppler ends their fall. The route strip says "Hush ready" or "Hush used". From the halt at the terminus, and without a journey, there's no limit.
- **Getting off.** The doors open for four seconds. Someone is due at their own stop and at each station after it. If they're no deeper than nodding at any moment of those seconds, they get off. Otherwise their ticket says "Missed" and their own stop, which it keeps naming however many more they miss. From the moment that they start to stand, their seat is empty, and they can't be poked or leaned on.
- **The gap.** Whoever was resting on them is roused to nodding at once, and topples into the gap for a second and a half. If they're due too, they get off when they've caught themselves, or when the four seconds end. A bench with an empty seat is no heap.
- **Getting on.** Then a newcomer walks to each empty seat, awake, and bound for a later station. Their name is new to the journey, and their coat differs from those on the bench and those leaving it. Anyone slumped in the way is roused to nodding and sits up. The doors stay open for those on foot, and the train leaves full, between 4 and 12 seconds after halting.
- **The aisle** is in front of the bench, so a walker may be drawn over someone who's seated.
- **The end.** Nobody gets off or on at the terminus. The card counts those who missed their stop, once each, out of everyone whose stop was one of the first four.

## The rules

The ride moves in ticks, 120 to a second, and a frame plays up to 12 of them. Below ten frames a second, the ride's seconds are longer than the clock's, and *Rock it for me* slows down with them.

The proofs are about the simulation, on a journey or not. These gaps are shared by all the rules, and are only tested:

- That the time, the rocking and each poke reach the simulation rightly. On a journey, that includes which seat is poked.
- That the page draws and says what the simulation works out.
- That nobody outside a heap is roused without a cause, whether or not they're hushed.

**Each passenger is in exactly one stage of sleep, and sinks only one stage at a time.** The stage is worked out from a single number, and waking may skip stages.

- *Proved:* No frame takes anyone more than one stage deeper, hushed or not. A poke wakes its target and takes nobody deeper. Each stage's muscle tone is lower than the last's.
- *Proved:* Nobody sinks past nodding while the ride is still, even in mid-hush, and a carriage that has never been pulled stays still. Someone who boards dozing may stay so. While the ride is rough, everyone is awake.
- *Only tested:* Which movements count as gentle or rough, that gentle rocking sinks anyone at all, that a carriage becomes still after it's let go, and that a lower tone lets a spine sag further.

**A neighbor accepts or shrugs off a head by its weight and their own patience.** Only a head that counts as resting or leaning back is weighed, so nobody is shrugged off for being leaned on. A slack head can still be pushed onto the other neighbor. If it's too heavy for them, then after a second its owner strains to take it off, without waking. Someone who's resting on a neighbor doesn't object to that neighbor's head, and someone who's holding their own head up can stay cheek to cheek with a neighbor who hasn't the patience for them.

- *Proved:* After every tick, each resting head is getting some reaction. It's accepted only if it's within its bearer's patience, and they edge away or start a shrug only if it's beyond. When a poke changes the figures, the reaction follows a tick later.
- *Proved:* A head is accepted or shrugged off within two and a half seconds of landing, even if it bounces or the figures change. If it's in the air just then, it's answered as it lands. Only two seconds away make it a new head.
- *Proved:* A new head is stiffened under, though a sound sleeper doesn't show it. One that's only a little too heavy is edged away from before it's shrugged off, unless it has already waited two seconds.
- *Proved:* After every tick, nobody is leaning back on a neighbor who hasn't the patience for them, or while keeping to their seat after a shrug.
- *Proved:* Unless the bearer is sound asleep, a head on their other shoulder never hides a shrug, or weakens the effort behind it. Someone who's toppling shrugs with the shoulder alone.
- *Proved:* A slack head counts as resting once it's found touching the neighbor that it leans toward. No head comes to rest in any other way, and a shrug ends the rest.
- *Proved:* Nobody rests on an empty seat, or on someone who has started to stand.
- *Proved:* Weight and patience both grow with each stage, and a heavier head leans with no less. The weight is the share that the neck no longer holds up, rounded down to 100 g, which for a dozer is at least three quarters of the head. A sound sleeper has patience for any head.
- *Only tested:* Finding which heads are touching, that "a little" is up to 1.2 kg, that anyone leans back at all, that outside the heap a head stops resting within 0.6 seconds of lifting off, and the movement that throws a head off.
- *Only tested:* No slack head that's too heavy lies on a neighbor unnoticed for two and a half seconds, unless that neighbor is resting on its owner. In 78,000 simulated rides, the longest was 1.6 seconds.

**Heads never pass through shoulders.** Heads and shoulders are the discs that the X-ray shows, measured to a hundredth of the drawing's unit. Hair, hats, ears and sleeves aren't solid, and can be drawn over a neighbor. People are solid while they stand up and sit down. Those who walk in the aisle pass in front of the bench, and have no discs.

- *Checked on every move:* The physics proposes each move, and a check refuses any that would break the rule. It also refuses a newcomer who wouldn't fit.
- *Proved:* Every body is where that check allowed. After each tick no head overlaps any shoulder, its own included, none has gone to the far side of one, even if both moved, and no disc has changed size. A short move into free space is never refused.
- *Proved:* People fit their seats on every train, so making the bench never panics.
- *Only tested:* That the picture matches the discs. It's read at every frame of one gentle ride, three pokes of a heap, three rough rides and two newcomers sitting down.
- *Only tested:* That the check never freezes anyone for as long as a tenth of a second on a full bench, and that whoever gets off is on their feet before they step into the aisle.

**Gentle rocking ends in one heap, which only a poke, a rough ride or a hard stop ends.** A lifted head doesn't break the heap, so it can be announced while a head is in the air.

- *Proved:* In the heap, everyone is sound asleep and joined to each neighbor. No seat is empty. From its first tick, only a poke, a rough ride or a hard stop ends it. That's about who counts as resting on whom, and not about where their bodies are.
- *Proved:* A poke in any seat of the heap sends a start to every other, the nearest first. Whoever it reaches is then no deeper than nodding.
- *Only tested:* That a heap forms at all, with smooth rocking or the arrow keys, and that it breathes in step. That a poke's start takes a third of a second a seat, sits everyone up, and goes on spreading after someone stands up to get off.
- *Only tested:* No head in the heap is out of touch for a second. In 28,000 simulated heaps that met the brakes as they formed, the longest was 0.73 seconds.

**Nobody gets off early, between stations, or while dozing or deeper. Everyone who has boarded is either aboard, just once, or has got off.**

- *Proved:* Someone gets off only at their own stop or a later one, never at the terminus, and only in the doors' four seconds. They were no deeper than nodding, or a hard stop had just roused them.
- *Proved:* Everyone who's due and no deeper than nodding in those seconds does get off. Only someone who's toppling waits, and not beyond the four seconds.
- *Proved:* Nobody drops off the list of those who have boarded, or comes back after getting off. The bench holds just those who are listed as on it, and no seat is given to two people.
- *Proved:* Someone counts as having missed their stop just if its four seconds are over and they didn't get off there.
- *Proved:* By the timetable's clock, a leg takes 25 seconds. Its stop is soft just if the timetable was told, all through the last second, that the carriage was on the mark and the ride wasn't rough. A hard stop leaves nobody deeper than nodding, and a soft one gives no jolt. No train leaves a station in under four seconds, with an empty seat, or with anyone on their feet.
- *Proved:* Whoever was resting on someone who stands is left nodding and toppling, and nobody else is disturbed by it. A poke of an empty seat does nothing.
- *Proved:* A newcomer is bound for a later station and sits down awake. Nobody else on the journey has had their name, and nobody on the bench or leaving at that station has their coat.
- *Only tested:* That a newcomer finds room, and so that the train leaves within 12 seconds. In over 12,000 simulated stops, with every kind of shaking, the longest took 8.7.
- *Only tested:* That the timetable's clock keeps the ride's time, that it's told rightly about the carriage, that holding ← makes a stop soft, that the brakes move everyone and leave the gauge alone, that a topple can be seen, that each of the first four stations is on a ticket, that a train brings the same newcomers when it's played the same way, and the sums on the card.

**On a journey, there's never more than one hush between setting off and the next departure, or the halt at the terminus. A ride in which nobody is hushed goes as it would without the button.**

- *Proved:* A journey starts with its hush. A hush that's given spends it, one that's refused changes nothing, and it comes back just when the train leaves a station. While it's spent, every hush is refused until the halt at the terminus. No frame and no poke hushes anyone.
- *Proved:* A hush is refused for anyone who's due and no deeper than nodding while the doors are open.
- *Proved:* Otherwise a hush is given just if the ride is gentle, and the seat has someone who isn't sound asleep. It changes nobody else, and can't disturb a heap.
- *Proved:* Unless they're roused or leave their seat, they stay hushed for just two seconds, and are sound asleep once half a second of that has been gentle. A hush ends a start or a topple. Everything that's proved above holds for someone who's hushed.
- *Proved:* Nobody who isn't hushed sinks faster than the sleepiest passenger can be rocked down.
- *Only tested:* That a ride without a hush goes as it would without the button. Four whole journeys are checked against figures from before there was one. Also that the buttons are grayed out just when a hush would be refused, and that they fit a ticket.

**One tap is one press, and a key or a finger that has been let go holds nothing.** That's only tested, in Chromium, for each button, and for going Back and Forward with an arrow, the mouse or a finger down.

Everything else is only tested too: the nodding, the pointer and the keys, the words and figures on the page, that it fits a phone, and that playing a frame never panics.

## The code

In site/src:

| | |
|-|-|
| rules/ | The three rules, `sleep`, `manners` and `clearance`, and a journey's `timetable` |
| physics/ | The carriage, the spines and their contacts |
| `commuters`, `passenger`, `body_language`, `bench` | Who they are, what's on their minds, and how that moves them |
| `rider`, `journey` | Where each is bound, and getting off and on |
| `bench_claims`, `journey_claims` | The terms that their claims use |
| `hand`, `button`, `ride` | The page's state: the input and the frame loop |
| drawing/, `app`, `controls`, `roster`, `route`, `words` | What the page shows and says |

It uses Stet's look and icons, and leaves four parts that might have fitted. extra/data_table sorts and filters rows, but the tickets have to stay side by side in the order of the seats. widgets/shortcuts runs a command when a key is pressed, but the arrows here are held. extra/gestures pans and zooms with any number of fingers, but the carriage follows just one, sideways, and leaves the page free to scroll. widgets/dialog would cover the bench and take its input, which the card at the end mustn't.
