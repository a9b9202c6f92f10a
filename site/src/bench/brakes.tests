import math { tau }
import ../bench_helpers { Hand, heap, ride, watch_ride }
import ../rules/timetable { Timetable }

// Plays the last three seconds of a leg.
fn watch_braking(edit bench: Bench, watch: fn(Bench), pull: F64? = none) {
  var clock = Timetable()
  while not clock.is_halted {
    clock.tick(false)
    if not clock.is_braking() { continue }
    bench.tick(pull, clock.braking())
    watch(bench)
  }
}

test "the brakes throw everyone to the right, but the ride stays still" {
  var bench = on_train(each(1842..1845), 7)
  ride(edit bench, 20, :absent)
  before = bench
  var furthest = [0.0; 7]
  watch_braking(edit bench, now => {
    expect now.carriage.agitation == 0.0
    for seat in 0..7 {
      furthest[seat] = max(furthest[seat], head_of(now, seat).x - head_of(before, seat).x)
    }
  })

  expect furthest.all(distance => distance > 15.0) and bench.carriage.swing() > 0.0
}

test "a heap holds under the brakes, until a hard stop rouses it to nodding" {
  set_time_limit(120s)
  var bench = heap(each(0..4), each(4, 5, 7)), stopwatch = Stopwatch {}
  watch_braking(edit bench, now => {
    expect now.is_one_heap()
    stopwatch.expect_heads_in_place(now)
  })

  bench.stop_hard()
  expect not bench.is_one_heap() and stages(bench).all(stage => stage == :nodding)
}

// Those up to the middle are sound asleep, so the last of them has all the others' weight behind
// them.
test "no heavy head goes unnoticed when the brakes throw sleepers at someone who's awake" (
  train: Int,
  hand: Hand,
) {
  set_time_limit(120s)
  var people = commuters.on_train(train, each(4, 5, 7))
  for seat, edit person in people {
    person.boards_as = if seat <= people.size / 2 { :sound_asleep } else { :awake }
  }

  var bench = Bench(people), stopwatch = Stopwatch {}
  watch_ride(edit bench, each(1..=4), hand, now => stopwatch.expect_heads_in_place(now))
  for _ in 0..2 * ticks.per_second {
    bench.advance(1, -70.0)
    stopwatch.expect_heads_in_place(bench)
  }

  watch_braking(edit bench, now => stopwatch.expect_heads_in_place(now), pull: -70.0)
  watch_ride(edit bench, 2, hand, now => stopwatch.expect_heads_in_place(now))
}

// A search of thousands of rides found this one.
test "a heavy head doesn't go unnoticed for lying so lightly that it trembles" {
  var people = commuters.on_train(74650, 7)
  for seat, edit person in people {
    person.temper = if seat <= 3 { 4500 } else { 1000 }
    person.boards_as = if seat < 3 { :sound_asleep } else if seat == 3 { :dozing } else { :awake }
  }

  var bench = Bench(people), stopwatch = Stopwatch {}, clock = Timetable()
  for _ in 0..22 * ticks.per_second - 413 { clock.tick(false) }
  for tick in 1..15 * ticks.per_second {
    clock.tick(false)
    bench.tick(39.3 * (tau * F64(tick) * ticks.seconds / 5.19).sin(), clock.braking())
    stopwatch.expect_heads_in_place(bench)
  }
}

// A heap is at its loosest when it's new, and people who are patient make one soonest.
test "no head hangs for a second when the brakes come on just as a heap forms" (
  train: Int,
  is_dozing: [Bool; 7],
  uses_arrows: Bool,
) {
  set_time_limit(120s)
  var people = commuters.on_train(train, each(4, 5, 7))
  for seat, edit person in people {
    person.temper = 4500
    person.boards_as = if is_dozing[seat] { :dozing } else { :sound_asleep }
  }

  hand: Hand = if uses_arrows { :arrows } else { :gentle }
  var bench = Bench(people), stopwatch = Stopwatch {}
  _ = rock_into_heap(edit bench, hand)
  watch_braking(edit bench, now => stopwatch.expect_heads_in_place(now), pull: -70.0)
  watch_ride(edit bench, 1, hand, now => stopwatch.expect_heads_in_place(now))
  expect bench.is_one_heap()
}
