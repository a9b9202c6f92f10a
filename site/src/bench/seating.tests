import random
import ../bench_helpers { Hand, ann_on_ben, every_body, heap, ride, watch_ride }

// Ben stands up, and is in the aisle after half a second. `watch` is called for three seconds.
fn watch_ben_leave(edit bench: Bench, hand: Hand, watch: fn(Bench)) {
  bench.stand_up(1)
  for tick in 0..3 * ticks.per_second {
    if tick == 60 { expect bench.step_out(1).posture.rise > 0.9 }
    bench.advance(1, hand.pull(tick))
    watch(bench)
  }
}

test "whoever was resting on someone who stands topples into the gap, and then sits up" {
  var bench = ann_on_ben(each(Stage.dozing, :sound_asleep))
  is_poked = each(false, true)
  if is_poked { bench.poke(1) }
  resting_at = head_of(bench, 0)
  var lowest = resting_at
  watch_ben_leave(edit bench, each(Hand.absent, :gentle), now => {
    ann = now.passengers[0] else panic("she stays")
    expect not ann.is_resting() and not ann.stage().is_at_least(:dozing)
    if head_of(now, 0).y > lowest.y { lowest = head_of(now, 0) }
  })

  expect lowest.y > resting_at.y + 30.0 and lowest.x > resting_at.x + 15.0
  expect (head_of(bench, 0).x - seat_x(0, 3)).abs() < 20.0

  // A poke's start goes on to her, though he has left.
  expect bench.passengers[0]?.stage() == if is_poked { Stage.drowsy } else { Stage.nodding }
}

test "a sleeper who sinks into a gap rests on nobody, and a bench with a gap is no heap" {
  var bench = heap(each(0..3), 5)
  bench.stand_up(each(0, 2))
  expect not bench.is_one_heap()
  gap = bench.passengers.find_where(person => person is none) else panic("someone stood up")
  _ = bench.step_out(gap)
  watch_ride(edit bench, 40, :gentle, now => {
    expect not now.is_one_heap() and Side.all.all(side => now.load(gap, side) is none)
  })

  expect bench.passengers[1]?.stage() == :sound_asleep
}

test "nobody pokes or leans on someone who's standing up" {
  var bench = ann_on_ben(:dozing)
  bench.stand_up(1)
  before = bench
  bench.poke(1)
  expect bench == before

  // His body stays where it is, while she drops off again and sinks against it.
  watch_ride(edit bench, 20, :gentle, now => { expect now.load(1, :left) is none })
  expect bench.passengers[0]?.stage() == :sound_asleep and bench.crowd.is_head_touching(0, :right)
}

test "a newcomer waits for a sleeper who's slumped in the way, who is roused and sits up" {
  var bench = ann_on_ben(:sound_asleep)
  watch_ben_leave(edit bench, :absent, _ => {})
  ride(edit bench, 25, :gentle)
  expect bench.passengers[0]?.stage() == :sound_asleep and head_of(bench, 0).x > -50.0

  var rng = random.new(1)
  dee = commuters.newcomer(edit rng, [], [])
  on_foot = body.standing_at(build_of(dee, 0.0), 0.0)
  expect not bench.try_seat(1, dee, on_foot)

  bench.make_room(1)
  expect bench.passengers[0]?.stage() == :nodding
  ride(edit bench, 1, :absent)
  expect bench.try_seat(1, dee, on_foot) and not bench.try_seat(1, dee, on_foot)
  ride(edit bench, 1, :absent)
  expect bench.everyone()[1].commuter == dee and stages(bench)[1] == :awake
  expect every_body(bench.crowd)[1].skeleton.hips().length() < 0.1
}

test "making room doesn't rouse a sleeper who leans the other way" {
  var bench = ann_on_ben(:sound_asleep)
  bench.stand_up(2)
  before = bench
  bench.make_room(2)
  expect bench == before
}
