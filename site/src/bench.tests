import math { tau }
import random
import ./bench_helpers {
  Hand, ann_and_ben, ann_on_ben, ben_between_two, every_body, heap, ride, watch_ride,
}
import ./physics/vector { Vector }
import ./rules/sleep { Stage }
import ./rules/timetable { Timetable }

fn Bench.everyone(self) -> List<Passenger> {
  @passengers.map(person => person else panic("a seat is empty"))
}

fn stages(bench: Bench) -> List<Stage> { bench.everyone().map(person => person.stage()) }

fn bens_reactions(edit bench: Bench) -> List<Reaction> {
  var seen = List<Reaction>()
  watch_ride(edit bench, 12, :absent, now => {
    reaction = now.everyone()[1].reaction(:left)
    if seen.last() != reaction { seen.push(reaction) }
  })

  seen
}

test "any train boards, with nobody touching a neighbor" (train: Int, seats: Seats) {
  bench = on_train(train, seats)
  for seat in 0..seats {
    expect not Side.all.any(side => bench.crowd.is_head_touching(seat, side))
  }
}

test "a dozer takes a second or more to sink onto a shoulder" {
  var bench = ann_and_ben(4000, :awake)
  watch_ride(edit bench, 1, :absent, now => { expect not now.everyone()[0].is_resting() })
  ride(edit bench, 3, :absent)
  expect bench.everyone()[0].is_resting()
}

test "a patient neighbor stiffens, and then lets a head stay" {
  var bench = ann_and_ben(4000, :awake)
  expect bens_reactions(edit bench) == [:at_ease, :stiffening, :accepting]
  expect bench.everyone()[0].stage() == :dozing and not bench.everyone()[1].is_leaning_back()
}

test "a sleepy neighbor has more patience, and leans back" {
  var bench = ann_and_ben(3200, :nodding)
  expect bens_reactions(edit bench) == [:at_ease, :stiffening, :accepting]
  expect bench.everyone()[1].is_leaning_back()
    and every_body(bench.crowd)[1].skeleton.head_angle < -0.3
}

test "a neighbor who's just short of patience edges away before shrugging" {
  var bench = ann_and_ben(3900, :awake)
  expect bens_reactions(edit bench) == [:at_ease, :stiffening, :edging_away, :shrugging, :at_ease]
}

test "a shrug throws a head off, and half wakes its owner" {
  var bench = ann_and_ben(1000, :awake)
  expect bens_reactions(edit bench) == [:at_ease, :stiffening, :shrugging, :at_ease]
  expect bench.everyone()[0].stage() == :nodding and not bench.crowd.is_head_touching(0, :right)
}

test "edging moves the hips away from a head, and a shrug lifts the shoulder that's under it" {
  var bench = ann_and_ben(3900, :awake)
  var furthest = 0.0, highest = 0.0
  watch_ride(edit bench, 6, :absent, now => {
    ben = every_body(now.crowd)[1].skeleton
    across = (ben.right_shoulder - ben.left_shoulder).turned(-ben.chest_angle)
    furthest = max(furthest, ben.hips().x)
    highest = max(highest, across.y)
  })

  expect furthest > 10.0 and highest > 20.0
}

test "a shrug is no smaller for a head on the other shoulder" {
  side = each(Side.all)
  var bench = ben_between_two(side), highest = 0.0
  watch_ride(edit bench, 6, :absent, now => {
    posture = every_body(now.crowd)[1].posture
    highest = max(highest, if side == :left { posture.left_shrug } else { posture.right_shrug })
  })

  expect highest > 0.95
}

// The weight that a neighbor rests on someone with, if they do.
fn weight_on(bench: Bench, seat: Int, side: Side) -> Int? {
  guest = try bench.everyone().get(seat + side.step)
  if guest.is_resting() and guest.side != side { guest.resting_weight() } else { none }
}

test "all through a ride, each reaction fits the figures, and no head is kept waiting" {
  set_time_limit(120s)
  var bench = on_train(each(1842..1846), 7)
  var tick = 0, landed_at = Map<(Int, Side), Int>(), seen_at = Map<(Int, Side), Int>()
  var reactions = Set<Reaction>()
  watch_ride(edit bench, 40, each(Hand.gentle, :arrows, :brisk), now => {
    tick += 1
    for seat, host in now.everyone() {
      for side in Side.all {
        shoulder = (seat, side)
        reaction = host.reaction(side)
        reactions.add(reaction)
        weight = weight_on(now, seat, side) else {
          expect reaction is :at_ease | :shrugging
          if seen_at.get(shoulder) == tick - 240 { _ = landed_at.swap_remove(shoulder) }
          continue
        }

        seen_at[shoulder] = tick
        expect reaction != :at_ease
        expect reaction == :stiffening or (reaction == :accepting) == (weight <= host.patience())
        if reaction is :accepting | :shrugging {
          _ = landed_at.swap_remove(shoulder)
        } else {
          landing = landed_at.get_or_insert(shoulder, tick)
          expect tick - landing < 300
        }
      }
    }
  })

  expect reactions.has(:accepting) and reactions.has(:shrugging)
}

// This goes by where the bodies are, and not by who counts as resting. Any head counts on a
// shoulder, and a slack one counts wherever it touches, unless that neighbor is resting on its
// owner.
fn lies_unnoticed(bench: Bench, seat: Int, side: Side) -> Bool {
  guest = bench.passenger(seat) else return false
  host = bench.passenger(seat + side.step) else return false
  if guest.resting_weight() <= host.patience() or host.reaction(side.opposite()) != :at_ease {
    return false
  }

  (some(own), some(other)) = (bench.crowd.body(seat), bench.crowd.body(seat + side.step)) else {
    panic("whoever is seated has a body")
  }

  // The odd half is for a head that trembles at the very edge of touching.
  distance = (own.skeleton.head() - other.skeleton.shoulder(side.opposite())).length()
  if distance - own.skeleton.head_radius - skeleton.shoulder_radius < 5.5 { return true }
  is_rested_on = host.is_resting() and host.side != side
  guest.is_slack() and not is_rested_on and bench.crowd.is_head_touching(seat, side)
}

// Times each head for as long as it's somewhere that it mustn't stay.
data Stopwatch { ticks_unnoticed: Map<(Int, Side), Int> = Map(), ticks_hanging: [Int; 7] = [0; 7] }

// No bearer ignores a head that's too heavy for as long as two and a half seconds, and no head in
// the heap is out of touch for one. This is called after each tick.
fn Stopwatch.expect_heads_in_place(edit self, bench: Bench) {
  for seat, occupant in bench.passengers {
    person = occupant else continue
    for side in Side.all {
      edit unnoticed = @ticks_unnoticed.get_or_insert((seat, side), 0)
      unnoticed = if lies_unnoticed(bench, seat, side) { unnoticed + 1 } else { 0 }
      expect unnoticed < 300
    }

    is_hanging = bench.is_one_heap() and not bench.crowd.is_head_touching(seat, person.side)
    @ticks_hanging[seat] = if is_hanging { @ticks_hanging[seat] + 1 } else { 0 }
    expect @ticks_hanging[seat] < ticks.per_second
  }
}

fn expect_heads_to_stay_in_place(take bench: Bench, seconds: Int, hand: Hand) {
  var stopwatch = Stopwatch {}
  watch_ride(edit bench, seconds, hand, now => stopwatch.expect_heads_in_place(now))
}

test "a sound sleeper who turns to the middle takes their head off the other neighbor" {
  expect_heads_to_stay_in_place(on_train(1940, 4), 15, :faint)
}

test "a head that's been shrugged off isn't pushed back by a sleeper on the other side" {
  expect_heads_to_stay_in_place(on_train(1875, 4), 25, :faint)
}

// Faint rocking is the hardest case, since no sway lifts the head.
test "wherever the dozers sit, no heavy head goes unnoticed" (train: Int, is_dozing: [Bool; 7]) {
  set_time_limit(120s)
  var people = commuters.on_train(train, 7)
  for seat, edit person in people {
    person.boards_as = if is_dozing[seat] { :dozing } else { :drowsy }
  }

  expect_heads_to_stay_in_place(Bench(people), 25, :faint)
}

test "a head comes to rest only while it's touching a neighbor" {
  var bench = on_train(1842, 5)
  var is_in_the_air = [true; 5]
  watch_ride(edit bench, 40, :brisk, now => {
    for seat, person in now.everyone() {
      expect not (is_in_the_air[seat] and person.is_resting())
      is_in_the_air[seat] =
        not (person.is_resting() or now.crowd.is_head_touching(seat, person.side))
    }
  })
}

test "until there's a heap, a head that's been off a shoulder for 0.6 seconds isn't resting on it" {
  var bench = on_train(each(1842..1846), 7)
  var ticks_off = [0; 7], longest = 0
  watch_ride(edit bench, 40, :brisk, now => {
    for seat, person in now.everyone() {
      is_off = person.is_resting() and not now.crowd.is_head_touching(seat, person.side)
      ticks_off[seat] = if is_off and not now.is_one_heap() { ticks_off[seat] + 1 } else { 0 }
      longest = max(longest, ticks_off[seat])
    }
  })

  expect 60 < longest < 72
}

test "a nodding head droops slowly and jerks upright" {
  var bench =
    Bench(commuters.on_train(1, 3).map(person => Commuter { ..person, boards_as: :nodding }))
  var heights = List<F64>()
  watch_ride(
    edit bench,
    5,
    :absent,
    now => heights.push(-every_body(now.crowd)[1].skeleton.head().y),
  )

  // These are the changes over each fifth of a second.
  rises = List.filled_by(heights.size - 24, i => heights[i + 24] - heights[i])
  expect rises.any(rise => rise > 20.0) and rises.all(rise => rise > -10.0)
}

test "left alone, nobody sinks past nodding" {
  var bench = ann_and_ben(1000, :awake)
  ride(edit bench, 150, :absent)
  expect stages(bench) == [:nodding, :nodding, :nodding]
}

test "once a carriage is let go it's soon still, and then nobody sinks past nodding" (
  train: Int,
  seats: Seats,
  hand: Hand,
) {
  set_time_limit(120s)
  var bench = on_train(train, seats)
  ride(edit bench, 2, hand)
  ride(edit bench, 6, :absent)
  before = stages(bench)
  watch_ride(edit bench, 10, :absent, now => { expect now.carriage.motion() == :still })
  for seat, stage in stages(bench) {
    expect not stage.is_at_least(:dozing) or stage == before[seat]
  }
}

test "shaking wakes a bench of sound sleepers within a second" (train: Int, seats: Seats) {
  set_time_limit(120s)
  people = commuters.on_train(train, seats)
  var bench = Bench(people.map(person => Commuter { ..person, boards_as: :sound_asleep }))
  ride(edit bench, 4, :gentle)
  ride(edit bench, 1, :rough)
  expect stages(bench).all(stage => stage == :awake)
}

test "gentle rocking puts everyone to sleep, and shaking wakes them" {
  var bench = on_train(each(1..=4), 7)
  ride(edit bench, 60, :gentle)
  expect stages(bench).all(stage => stage == :sound_asleep)
  ride(edit bench, 2, :rough)
  expect stages(bench).all(stage => stage == :awake)
}

test "any bench can be rocked into one heap, which holds, and breathes as one" {
  set_time_limit(120s)
  var bench = heap(each(0..8), each(3..=7))
  watch_ride(edit bench, 10, :gentle, now => { expect now.is_one_heap() })
  watch_ride(edit bench, 10, :absent, now => { expect now.is_one_heap() })

  watch_ride(edit bench, 5, :absent, now => {
    breaths = every_body(now.crowd).map(body => body.posture.breath).sorted()
    expect breaths[breaths.size - 1] - breaths[0] < 0.2
  })
}

// Rocks until the very tick at which there's a heap, and returns it.
fn rock_into_heap(edit bench: Bench, hand: Hand) -> Int {
  var tick = 0
  while not bench.is_one_heap() {
    expect tick < 100 * ticks.per_second
    bench.advance(1, hand.pull(tick))
    tick += 1
  }

  tick
}

// Makes a heap with `before`, and then goes on for ten seconds with `after`.
fn expect_heap_to_hold(take bench: Bench, before: Hand, after: Hand) {
  tick = rock_into_heap(edit bench, before)
  var stopwatch = Stopwatch {}
  for now in tick..tick + 10 * ticks.per_second {
    bench.advance(1, after.pull(now))
    expect bench.is_one_heap()

    // It's a heap of bodies, and not only of minds.
    stopwatch.expect_heads_in_place(bench)
  }
}

test "a heap holds from its first moment, whether the rocking goes on or stops" {
  set_time_limit(120s)
  hand = each(Hand.gentle, :arrows, :brisk)
  bench = on_train(each(120..123), each(4, 5, 7))
  expect_heap_to_hold(bench, hand, each(hand, Hand.absent))
}

// Each of these lifted a head for longest in a search of thousands of rides.
test "a heap holds while a sway keeps one head off its shoulder" {
  (train, seats) = each((133, 5), (5786, 4))
  expect_heap_to_hold(on_train(train, seats), :arrows, :arrows)
}

test "sleepers who lie in separate clumps aren't a heap" {
  var bench =
    Bench(commuters.on_train(1, 4).map(person => Commuter { ..person, boards_as: :sound_asleep }))
  ride(edit bench, 10, :absent)
  expect [0, 1, 2, 3].map(seat => bench.is_joined(seat, :right)) == [true, false, true, false]
  expect not bench.is_one_heap()
}

// Among people like these, shrugs once ran back and forth for minutes.
test "a bench of impatient people still ends in a heap" {
  people = commuters.on_train(each(60..70), 6)
  var bench = Bench(people.map(person => Commuter { ..person, temper: 1000 }))
  ride(edit bench, 100, :gentle)
  expect bench.is_one_heap()
}

test "two sleepers who are pressed hard together still join the heap" {
  var bench = on_train(2758, 7)
  for tick in 0..100 * ticks.per_second {
    bench.advance(1, if tick / 90 % 2 == 0 { -70.0 } else { 70.0 })
  }

  expect bench.is_one_heap()
}

// Everyone breathes, so a skeleton that stays exactly as it was has had its move refused.
test "no rocking freezes anyone for a tenth of a second" (train: Int, seats: Seats, hand: Hand) {
  set_time_limit(120s)
  var bench = on_train(train, seats)
  var last = every_body(bench.crowd).map(body => body.skeleton)
  var ticks_frozen = List.filled(seats, 0)
  watch_ride(edit bench, 50, hand, now => {
    for seat, body in every_body(now.crowd) {
      ticks_frozen[seat] = if body.skeleton == last[seat] { ticks_frozen[seat] + 1 } else { 0 }
      last[seat] = body.skeleton
      expect ticks_frozen[seat] < 12
    }
  })
}

test "a poke anywhere unravels a heap, outward from whoever was poked" {
  var bench = heap(each(0..3), 7)
  poked = each(0..7)
  bench.poke(poked)
  expect stages(bench).count(stage => stage == :sound_asleep) == 6

  var ticks_asleep = List.filled(7, 0)
  watch_ride(edit bench, 5, :absent, now => {
    for seat, stage in stages(now) {
      if stage == :sound_asleep { ticks_asleep[seat] += 1 }
    }
  })

  for seat, body in every_body(bench.crowd) {
    expect ticks_asleep[seat] == max(40 * (seat - poked).abs() - 1, 0)
    expect stages(bench)[seat] == if seat == poked { Stage.awake } else { Stage.drowsy }
    expect (body.skeleton.hips().x - seat_x(seat, 7)).abs() < 0.1
    expect body.skeleton.chest_angle.abs() < 0.1
    expect not Side.all.any(side => bench.crowd.is_head_touching(seat, side))
  }
}

test "a poke doesn't cross a gap" {
  var bench = ann_and_ben(4500, :nodding)
  ride(edit bench, 10, :absent)
  bench.poke(2)
  ride(edit bench, 2, :absent)
  expect stages(bench) == [:dozing, :nodding, :awake]
  bench.poke(1)
  ride(edit bench, 2, :absent)
  expect stages(bench) == [:drowsy, :awake, :awake]
}

type Seat = Int where 0 <= it < 4
type Mischief = rock(Hand) | poke(Seat)

test "no mischief tangles the bench for good" (train: u8, mischief: [Mischief; 6]) {
  set_time_limit(120s)
  people = commuters.on_train(train, 4)
  var bench = Bench(people.map(person => Commuter { ..person, boards_as: :sound_asleep }))
  ride(edit bench, 4, :gentle)
  for deed in mischief {
    match deed {
      :rock(hand) => ride(edit bench, 1, hand)
      :poke(seat) => bench.poke(seat)
    }
  }

  for seat in 0..4 { bench.poke(seat) }
  ride(edit bench, 3, :absent)
  for seat, body in every_body(bench.crowd) {
    expect (body.skeleton.head().x - seat_x(seat, 4)).abs() < 10.0
  }
}

test "shaking throws even wide-awake passengers about, but not as far as the carriage's ends" {
  var bench = on_train(each(0..5), 7)
  var furthest = 0.0
  watch_ride(edit bench, 6, :rough, now => {
    furthest = max(furthest, every_body(now.crowd)[6].skeleton.head().x - seat_x(6, 7))
  })

  expect 20.0 < furthest < 90.0
}

// Ben stands up, and is in the aisle after half a second. `watch` is called for three seconds.
fn watch_ben_leave(edit bench: Bench, hand: Hand, watch: fn(Bench)) {
  bench.stand_up(1)
  for tick in 0..3 * ticks.per_second {
    if tick == 60 { expect bench.step_out(1).posture.rise > 0.9 }
    bench.advance(1, hand.pull(tick))
    watch(bench)
  }
}

fn head_of(bench: Bench, seat: Int) -> Vector {
  bench.crowd.body(seat)?.skeleton.head() else panic("the seat is empty")
}

test "whoever was resting on someone who stands topples into the gap, and then sits up" {
  var bench = ann_on_ben(each(Stage.dozing, :sound_asleep))
  is_poked = each(false, true)
  if is_poked { bench.poke(1) }
  resting_at = head_of(bench, 0)
  var lowest = resting_at
  watch_ben_leave(edit bench, each(Hand.absent, :gentle), now => {
    ann = now.passengers[0] else panic("she stays")
    expect not ann.is_resting() and not ann.stage().is_at_least(:dozing)
    if head_of(now, 0).y > lowest.y { lowest = head_of(now, 0) }
  })

  expect lowest.y > resting_at.y + 30.0 and lowest.x > resting_at.x + 15.0
  expect (head_of(bench, 0).x - seat_x(0, 3)).abs() < 20.0

  // A poke's start goes on to her, though he has left.
  expect bench.passengers[0]?.stage() == if is_poked { Stage.drowsy } else { Stage.nodding }
}

test "a sleeper who sinks into a gap rests on nobody, and a bench with a gap is no heap" {
  var bench = heap(each(0..3), 5)
  bench.stand_up(each(0, 2))
  expect not bench.is_one_heap()
  gap = bench.passengers.find_where(person => person is none) else panic("someone stood up")
  _ = bench.step_out(gap)
  watch_ride(edit bench, 40, :gentle, now => {
    expect not now.is_one_heap() and Side.all.all(side => now.load(gap, side) is none)
  })

  expect bench.passengers[1]?.stage() == :sound_asleep
}

test "nobody pokes or leans on someone who's standing up" {
  var bench = ann_on_ben(:dozing)
  bench.stand_up(1)
  before = bench
  bench.poke(1)
  expect bench == before

  // His body stays where it is, while she drops off again and sinks against it.
  watch_ride(edit bench, 20, :gentle, now => { expect now.load(1, :left) is none })
  expect bench.passengers[0]?.stage() == :sound_asleep and bench.crowd.is_head_touching(0, :right)
}

test "a newcomer waits for a sleeper who's slumped in the way, who is roused and sits up" {
  var bench = ann_on_ben(:sound_asleep)
  watch_ben_leave(edit bench, :absent, _ => {})
  ride(edit bench, 25, :gentle)
  expect bench.passengers[0]?.stage() == :sound_asleep and head_of(bench, 0).x > -50.0

  var rng = random.new(1)
  dee = commuters.newcomer(edit rng, [], [])
  on_foot = body.standing_at(build_of(dee, 0.0), 0.0)
  expect not bench.try_seat(1, dee, on_foot)

  bench.make_room(1)
  expect bench.passengers[0]?.stage() == :nodding
  ride(edit bench, 1, :absent)
  expect bench.try_seat(1, dee, on_foot) and not bench.try_seat(1, dee, on_foot)
  ride(edit bench, 1, :absent)
  expect bench.everyone()[1].commuter == dee and stages(bench)[1] == :awake
  expect every_body(bench.crowd)[1].skeleton.hips().length() < 0.1
}

test "making room doesn't rouse a sleeper who leans the other way" {
  var bench = ann_on_ben(:sound_asleep)
  bench.stand_up(2)
  before = bench
  bench.make_room(2)
  expect bench == before
}

// Plays the last three seconds of a leg.
fn watch_braking(edit bench: Bench, watch: fn(Bench), pull: F64? = none) {
  var clock = Timetable()
  while not clock.is_halted {
    clock.tick(false)
    if not clock.is_braking() { continue }
    bench.tick(pull, clock.braking())
    watch(bench)
  }
}

test "the brakes throw everyone to the right, but the ride stays still" {
  var bench = on_train(each(1842..1845), 7)
  ride(edit bench, 20, :absent)
  before = bench
  var furthest = [0.0; 7]
  watch_braking(edit bench, now => {
    expect now.carriage.agitation == 0.0
    for seat in 0..7 {
      furthest[seat] = max(furthest[seat], head_of(now, seat).x - head_of(before, seat).x)
    }
  })

  expect furthest.all(distance => distance > 15.0) and bench.carriage.swing() > 0.0
}

test "a heap holds under the brakes, until a hard stop rouses it to nodding" {
  set_time_limit(120s)
  var bench = heap(each(0..4), each(4, 5, 7)), stopwatch = Stopwatch {}
  watch_braking(edit bench, now => {
    expect now.is_one_heap()
    stopwatch.expect_heads_in_place(now)
  })

  bench.stop_hard()
  expect not bench.is_one_heap() and stages(bench).all(stage => stage == :nodding)
}

// Those up to the middle are sound asleep, so the last of them has all the others' weight behind
// them.
test "no heavy head goes unnoticed when the brakes throw sleepers at someone who's awake" (
  train: Int,
  hand: Hand,
) {
  set_time_limit(120s)
  var people = commuters.on_train(train, each(4, 5, 7))
  for seat, edit person in people {
    person.boards_as = if seat <= people.size / 2 { :sound_asleep } else { :awake }
  }

  var bench = Bench(people), stopwatch = Stopwatch {}
  watch_ride(edit bench, each(1..=4), hand, now => stopwatch.expect_heads_in_place(now))
  for _ in 0..2 * ticks.per_second {
    bench.advance(1, -70.0)
    stopwatch.expect_heads_in_place(bench)
  }

  watch_braking(edit bench, now => stopwatch.expect_heads_in_place(now), pull: -70.0)
  watch_ride(edit bench, 2, hand, now => stopwatch.expect_heads_in_place(now))
}

// A search of thousands of rides found this one.
test "a heavy head doesn't go unnoticed for lying so lightly that it trembles" {
  var people = commuters.on_train(74650, 7)
  for seat, edit person in people {
    person.temper = if seat <= 3 { 4500 } else { 1000 }
    person.boards_as = if seat < 3 { :sound_asleep } else if seat == 3 { :dozing } else { :awake }
  }

  var bench = Bench(people), stopwatch = Stopwatch {}, clock = Timetable()
  for _ in 0..22 * ticks.per_second - 413 { clock.tick(false) }
  for tick in 1..15 * ticks.per_second {
    clock.tick(false)
    bench.tick(39.3 * (tau * F64(tick) * ticks.seconds / 5.19).sin(), clock.braking())
    stopwatch.expect_heads_in_place(bench)
  }
}

// A heap is at its loosest when it's new, and people who are patient make one soonest.
test "no head hangs for a second when the brakes come on just as a heap forms" (
  train: Int,
  is_dozing: [Bool; 7],
  uses_arrows: Bool,
) {
  set_time_limit(120s)
  var people = commuters.on_train(train, each(4, 5, 7))
  for seat, edit person in people {
    person.temper = 4500
    person.boards_as = if is_dozing[seat] { :dozing } else { :sound_asleep }
  }

  hand: Hand = if uses_arrows { :arrows } else { :gentle }
  var bench = Bench(people), stopwatch = Stopwatch {}
  _ = rock_into_heap(edit bench, hand)
  watch_braking(edit bench, now => stopwatch.expect_heads_in_place(now), pull: -70.0)
  watch_ride(edit bench, 1, hand, now => stopwatch.expect_heads_in_place(now))
  expect bench.is_one_heap()
}

fn hushed(bench: Bench) -> List<Bool> { bench.everyone().map(person => person.is_hushed()) }

// Ann and Cy are awake, and the ride has just become gentle.
fn ben_rocked(stage: Stage) -> Bench {
  var people = commuters.on_train(1, 3).map(person => Commuter { ..person, boards_as: :awake })
  people[1].boards_as = stage
  var bench = Bench(people)
  ride(edit bench, 1, :gentle)
  bench
}

test "a hush takes one person through each stage to sound asleep in a second, and lasts for two" {
  start = each(Stage.awake, :drowsy, :nodding, :dozing)
  frame = each(1, ticks.most_per_frame)
  var bench = ben_rocked(start), seen = [start] + List<Stage>()
  bench.hush(1)
  for tick in 0..240 by frame {
    expect hushed(bench) == [false, true, false]
    expect tick < 120 or stages(bench)[1] == :sound_asleep
    bench.advance(frame, Hand.gentle.pull(120 + tick))
    if seen.last() != stages(bench)[1] { seen.push(stages(bench)[1]) }
  }

  expect seen == Stage.all[Int(start)..] and not hushed(bench).has(true)
  expect stages(bench) == [:awake, :sound_asleep, :awake]
}

test "a hush does nothing on a still or rough ride, to a sound sleeper, or to an empty seat" {
  var shaken = ben_rocked(:dozing), left = ben_rocked(:dozing)
  ride(edit shaken, 1, :rough)
  left.stand_up(1)
  before = each(ann_and_ben(4000, :dozing), shaken, ben_rocked(:sound_asleep), left)
  var bench = copy before
  expect not bench.can_hush(1)
  bench.hush(1)
  expect bench == before
}

test "a hush settles someone who has just been poked, or who's stiffening under a head" {
  var bench = ann_and_ben(1000, :awake)
  ride(edit bench, 1, :gentle)
  for tick in 120..600 {
    if bench.everyone()[1].bothered_side() is none { bench.advance(1, Hand.gentle.pull(tick)) }
  }

  expect bench.everyone()[1].bothered_side() == Side.left
  if each(false, true) { bench.poke(1) }
  bench.hush(1)
  watch_ride(edit bench, 1, :gentle, now => { expect not now.everyone()[1].is_startled() })
  expect stages(bench)[1] == :sound_asleep

  // His stiffening lasts a little over a second, and by then he has the patience for her.
  ride(edit bench, 1, :gentle)
  expect stages(bench)[..2] == [:dozing, :sound_asleep] and bench.is_joined(0, :right)
}

test "a hush ends a topple, and no fall rouses the sleeper afterward" {
  var bench = ann_on_ben(:dozing)
  ride(edit bench, 1, :gentle)
  bench.stand_up(1)
  expect bench.passengers[0]?.is_toppling() == true
  bench.hush(0)
  for _ in 0..3 {
    ride(edit bench, 1, :gentle)
    expect bench.passengers[0]?.stage() == :sound_asleep
  }
}

type Rousing = poke | neighbor | hard_stop | gap | newcomer | shaking

test "whatever rouses a sound sleeper rouses a hushed one, who then sinks at the usual pace" {
  var bench = ann_on_ben(:dozing)
  ride(edit bench, 1, :gentle)
  bench.hush(0)
  for tick in 0..each(1, 30) { bench.advance(1, Hand.gentle.pull(120 + tick)) }
  expect bench.passengers[0]?.is_hushed() == true
  rousing = each(Rousing.all)
  match rousing {
    :poke => bench.poke(0)
    :neighbor => bench.poke(1)
    :hard_stop => bench.stop_hard()
    :gap => bench.stand_up(1)
    :newcomer => bench.make_room(1)
    :shaking => {}
  }

  ride(edit bench, 1, if rousing == :shaking { :rough } else { :gentle })
  ann = bench.passengers[0] else panic("she stays")
  expect not ann.is_hushed()
  expect ann.stage() == match rousing {
    :poke | :shaking => Stage.awake
    :neighbor => Stage.drowsy
    :hard_stop | :gap | :newcomer => Stage.nodding
  }
}

test "a shrug rouses a hushed dozer only if it comes before they're sound asleep" {
  var history = List<Bench>(), bench = ann_and_ben(1000, :awake)
  while bench.everyone()[1].reaction(:left) != :shrugging {
    history.push(bench)
    bench.advance(1, Hand.gentle.pull(history.size))
  }

  head_start = each(2, 30)
  bench = copy history[history.size - head_start]
  bench.hush(0)
  for tick in 0..60 {
    bench.advance(1, Hand.gentle.pull(history.size - head_start + 1 + tick))
  }

  expect stages(bench)[0] == if head_start == 2 { Stage.nodding } else { Stage.sound_asleep }
  expect hushed(bench)[0] == (head_start == 30)
}

test "a hush waits while the ride is still, and goes on if it's gentle again in time" {
  var bench = ben_rocked(:nodding), ahead = copy bench, motions = List<carriage.Motion>()
  watch_ride(edit ahead, 8, :absent, now => motions.push(now.carriage.motion()))
  last_gentle = motions.find_last_where(motion => motion == :gentle) else panic("it was rocked")
  for _ in 0..last_gentle { bench.advance(1, none) }

  // There's one tick of gentle ride left.
  expect bench.can_hush(1)
  bench.hush(1)
  seconds_still = each(1, 2)
  ride(edit bench, seconds_still, :absent)
  expect bench.carriage.motion() == :still and stages(bench)[1] == :nodding
  ride(edit bench, 1, :arrows)
  expect stages(bench)[1] == if seconds_still == 1 { Stage.sound_asleep } else { Stage.nodding }
}
