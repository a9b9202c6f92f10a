# The Nodding Carriage

Rock a train carriage until its commuters fall asleep on each other. Each has a jointed spine, held up by muscles that weaken through five stages: awake, drowsy, nodding, dozing and sound asleep. About a minute of gentle rocking leaves the whole bench in one breathing heap, and one poke unravels it.

It's a web page of HTML and SVG, written in Stet. Stet's pages are experimental, and this one has only been tried in Chromium.

    stet run --watch    # serves it at http://127.0.0.1:8080, and needs Node 22.15 or later
    stet test
    stet prove

## How to play

- **Rock** by dragging the carriage to and fro, by holding ← and → in turn, or with *Rock it for me*. Left alone, nobody sinks past nodding. Rough rocking wakes everyone.
- **Poke** someone by tapping them, or with the button on their ticket. The start spreads to everyone in their heap.
- **The tickets** show the weight that each person leans with, and the weight that they have patience for. Both grow with sleep. A neighbor stiffens under a head, and then accepts it, leaning back if they're sleepy and their own head is free, or else shrugs it off. If it's only a little too heavy, they try edging away first.
- ***X-ray*** shows the spines and muscles. Taut muscles are thick and red, and slack ones thin and blue.
- ***Next train*** brings new passengers. The train's number is their seed, and is kept in the address. A bench has four, five or seven seats, by the window's width when the train arrives.

## The rules

**Each passenger is in exactly one stage of sleep, and sinks only one stage at a time.** The stage is worked out from a single number. It's proved that no frame takes anyone more than one stage deeper, that a poke wakes its target and takes nobody deeper, and that each stage's muscle tone is lower than the last's. Waking may skip stages. That a lower tone lets a spine sag further is only tested.

**A neighbor accepts or shrugs off a head by its weight and their own patience.** It's proved that a passenger accepts only a load that's within their patience, and edges away from or starts to shrug off only one that's beyond it. It's also proved that a head that stays on a free shoulder, with the weight and the patience unchanged, gets that answer within two and a half seconds, and that a sound sleeper has patience for any head. Noticing whose head is on which shoulder, and the movement that throws it off, are only tested.

**Heads never pass through shoulders.** Heads and shoulders are the discs that the X-ray shows, measured to a hundredth of the drawing's unit. The physics proposes each move, and a check refuses any that would break the rule, so the rule is checked on every move. It's proved that every body is where that check allowed, that no head then overlaps any shoulder, its own included, that no move takes a head to the far side of one, and that a short move into free space is never refused. That people fit their seats to begin with is checked as they board. That the picture matches the discs is only tested. Hair, hats, ears and sleeves aren't solid.

Everything else is only tested: that gentle rocking ends in one heap that holds and breathes in step (on 40 benches), that a poke in any seat unravels it, the nodding, the pointer and the keys, and the words and figures on the page.

## The code

In site/src:

| | |
|-|-|
| rules/ | The three rules: `sleep`, `manners` and `clearance` |
| physics/ | The carriage, the spines and their contacts |
| `commuters`, `passenger`, `body_language`, `bench` | Who they are, what's on their minds, and how that moves them |
| `hand`, `ride` | The page's state: the input and the frame loop |
| drawing/, `app`, `controls`, `roster`, `words` | What the page shows and says |

It uses Stet's look and icons, and leaves three parts that might have fitted. extra/data_table sorts and filters rows, but the tickets have to stay side by side in the order of the seats. widgets/shortcuts runs a command when a key is pressed, but the arrows here are held. extra/gestures pans and zooms with any number of fingers, but the carriage follows just one, sideways, and leaves the page free to scroll.
