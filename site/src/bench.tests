// The tests of sinking and of the bodies, and the helpers that the parts' tests in bench/ share.
import ./bench_helpers { Hand, ann_and_ben, every_body, ride, watch_ride }
import ./physics/vector { Vector }

fn Bench.everyone(self) -> List<Passenger> {
  @passengers.map(person => person else panic("a seat is empty"))
}

fn stages(bench: Bench) -> List<Stage> { bench.everyone().map(person => person.stage()) }

fn head_of(bench: Bench, seat: Int) -> Vector {
  bench.crowd.body(seat)?.skeleton.head() else panic("the seat is empty")
}

// Rocks until the very tick at which there's a heap, and returns it.
fn rock_into_heap(edit bench: Bench, hand: Hand) -> Int {
  var tick = 0
  while not bench.is_one_heap() {
    expect tick < 100 * ticks.per_second
    bench.advance(1, hand.pull(tick))
    tick += 1
  }

  tick
}

// This goes by where the bodies are, and not by who counts as resting. Any head counts on a
// shoulder, and a slack one counts wherever it touches, unless that neighbor is resting on its
// owner.
fn lies_unnoticed(bench: Bench, seat: Int, side: Side) -> Bool {
  guest = bench.passenger(seat) else return false
  host = bench.passenger(seat + side.step) else return false
  if guest.resting_weight() <= host.patience() or host.reaction(side.opposite()) != :at_ease {
    return false
  }

  (some(own), some(other)) = (bench.crowd.body(seat), bench.crowd.body(seat + side.step)) else {
    panic("whoever is seated has a body")
  }

  // The odd half is for a head that trembles at the very edge of touching.
  distance = (own.skeleton.head() - other.skeleton.shoulder(side.opposite())).length()
  if distance - own.skeleton.head_radius - skeleton.shoulder_radius < 5.5 { return true }
  is_rested_on = host.is_resting() and host.side != side
  guest.is_slack() and not is_rested_on and bench.crowd.is_head_touching(seat, side)
}

// Times each head for as long as it's somewhere that it mustn't stay.
data Stopwatch { ticks_unnoticed: Map<(Int, Side), Int> = Map(), ticks_hanging: [Int; 7] = [0; 7] }

// No bearer ignores a head that's too heavy for as long as two and a half seconds, and no head in
// the heap is out of touch for one. This is called after each tick.
fn Stopwatch.expect_heads_in_place(edit self, bench: Bench) {
  for seat, occupant in bench.passengers {
    person = occupant else continue
    for side in Side.all {
      edit unnoticed = @ticks_unnoticed.get_or_insert((seat, side), 0)
      unnoticed = if lies_unnoticed(bench, seat, side) { unnoticed + 1 } else { 0 }
      expect unnoticed < 300
    }

    is_hanging = bench.is_one_heap() and not bench.crowd.is_head_touching(seat, person.side)
    @ticks_hanging[seat] = if is_hanging { @ticks_hanging[seat] + 1 } else { 0 }
    expect @ticks_hanging[seat] < ticks.per_second
  }
}

test "any train boards, with nobody touching a neighbor" (train: Int, seats: Seats) {
  bench = on_train(train, seats)
  for seat in 0..seats {
    expect not Side.all.any(side => bench.crowd.is_head_touching(seat, side))
  }
}

test "a nodding head droops slowly and jerks upright" {
  var bench =
    Bench(commuters.on_train(1, 3).map(person => Commuter { ..person, boards_as: :nodding }))
  var heights = List<F64>()
  watch_ride(edit bench, 5, :absent, now => heights.push(-head_of(now, 1).y))

  // These are the changes over each fifth of a second.
  rises = List.filled_by(heights.size - 24, i => heights[i + 24] - heights[i])
  expect rises.any(rise => rise > 20.0) and rises.all(rise => rise > -10.0)
}

test "left alone, nobody sinks past nodding" {
  var bench = ann_and_ben(1000, :awake)
  ride(edit bench, 150, :absent)
  expect stages(bench) == [:nodding, :nodding, :nodding]
}

test "once a carriage is let go it's soon still, and then nobody sinks past nodding" (
  train: Int,
  seats: Seats,
  hand: Hand,
) {
  set_time_limit(120s)
  var bench = on_train(train, seats)
  ride(edit bench, 2, hand)
  ride(edit bench, 6, :absent)
  before = stages(bench)
  watch_ride(edit bench, 10, :absent, now => { expect now.carriage.motion() == :still })
  for seat, stage in stages(bench) {
    expect not stage.is_at_least(:dozing) or stage == before[seat]
  }
}

test "shaking wakes a bench of sound sleepers within a second" (train: Int, seats: Seats) {
  set_time_limit(120s)
  people = commuters.on_train(train, seats)
  var bench = Bench(people.map(person => Commuter { ..person, boards_as: :sound_asleep }))
  ride(edit bench, 4, :gentle)
  ride(edit bench, 1, :rough)
  expect stages(bench).all(stage => stage == :awake)
}

test "gentle rocking puts everyone to sleep, and shaking wakes them" {
  var bench = on_train(each(1..=4), 7)
  ride(edit bench, 60, :gentle)
  expect stages(bench).all(stage => stage == :sound_asleep)
  ride(edit bench, 2, :rough)
  expect stages(bench).all(stage => stage == :awake)
}

// Everyone breathes, so a skeleton that stays exactly as it was has had its move refused.
test "no rocking freezes anyone for a tenth of a second" (train: Int, seats: Seats, hand: Hand) {
  set_time_limit(120s)
  var bench = on_train(train, seats)
  var last = every_body(bench.crowd).map(body => body.skeleton)
  var ticks_frozen = List.filled(seats, 0)
  watch_ride(edit bench, 50, hand, now => {
    for seat, body in every_body(now.crowd) {
      ticks_frozen[seat] = if body.skeleton == last[seat] { ticks_frozen[seat] + 1 } else { 0 }
      last[seat] = body.skeleton
      expect ticks_frozen[seat] < 12
    }
  })
}

type Seat = Int where 0 <= it < 4
type Mischief = rock(Hand) | poke(Seat)

test "no mischief tangles the bench for good" (train: u8, mischief: [Mischief; 6]) {
  set_time_limit(120s)
  people = commuters.on_train(train, 4)
  var bench = Bench(people.map(person => Commuter { ..person, boards_as: :sound_asleep }))
  ride(edit bench, 4, :gentle)
  for deed in mischief {
    match deed {
      :rock(hand) => ride(edit bench, 1, hand)
      :poke(seat) => bench.poke(seat)
    }
  }

  for seat in 0..4 { bench.poke(seat) }
  ride(edit bench, 3, :absent)
  for seat, body in every_body(bench.crowd) {
    expect (body.skeleton.head().x - seat_x(seat, 4)).abs() < 10.0
  }
}

test "shaking throws even wide-awake passengers about, but not as far as the carriage's ends" {
  var bench = on_train(each(0..5), 7)
  var furthest = 0.0
  watch_ride(edit bench, 6, :rough, now => {
    furthest = max(furthest, every_body(now.crowd)[6].skeleton.head().x - seat_x(6, 7))
  })

  expect 20.0 < furthest < 90.0
}
