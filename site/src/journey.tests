import ./bench_helpers { Hand, expect_no_overlap, heap }
import ./commuters { Commuter }
import ./physics/skeleton { Side }
import ./rules/sleep { Stage }

// How a leg and its stop are played. If `holds_left`, ← is held from the warning until the halt.
data Play { on_the_way: Hand, holds_left: Bool = false, at_the_station: Hand = :absent }

const idle = Play { on_the_way: :absent }
const lulling = Play { on_the_way: :gentle, at_the_station: :gentle }
const skillful = Play { ..lulling, holds_left: true }

fn Journey.play_tick(edit self, play: Play) {
  hand = if @timetable.is_halted { play.at_the_station } else { play.on_the_way }
  is_held = play.holds_left and @timetable.is_warning()
  @advance(1, if is_held { some(-70.0) } else { hand.pull(@timetable.elapsed) })
}

fn Journey.play_ticks(edit self, count: Int, play: Play) {
  for _ in 0..count { @play_tick(play) }
}

fn Journey.play_to_halt(edit self, play: Play) {
  while @timetable.is_halted { @play_tick(play) }
  while not @timetable.is_halted { @play_tick(play) }
}

fn Journey.play_to_departure(edit self, play: Play) {
  while @timetable.is_halted { @play_tick(play) }
}

fn Journey.play_to_end(edit self, play: Play) {
  while not @timetable.has_ended() { @play_tick(play) }
}

fn Journey.stages(self) -> List<Stage?> { @bench.passengers.map(person => person?.stage()) }
fn Journey.leavers(self) -> List<Station?> { @riders.map(rider => rider.got_off_at) }

type Berths = Int where 4 <= it <= 7

test "a journey has the train's own bench, with someone for each of the first four stations" (
  train: Int,
  seats: Berths,
) {
  journey = on_train(train, seats)
  expect journey.bench == bench.on_train(train, seats)
  stops = Set.of(journey.riders.map(rider => rider.stop))
  expect stops.size == 4 and not stops.has(:terminus)
}

test "left alone, every stop is hard, and everyone gets off at their own" {
  set_time_limit(120s)
  (train, seats) = each((1842, 7), (3, 5), (-9, 4))
  var journey = on_train(train, seats)
  while not journey.timetable.has_ended() {
    journey.play_tick(idle)
    expect journey.bench.carriage.motion() == :still
  }

  for rider in journey.riders {
    expect rider.got_off_at == if rider.stop == :terminus { none } else { some(rider.stop) }
  }

  alighted = journey.riders.count(rider => rider.place == :gone)
  expect journey.score() == Score { carried_past: 0, out_of: alighted, soft_stops: 0 }
  expect journey.timetable.halts.size == 5 and journey.riders.size == seats + alighted

  var again = on_train(train, seats)
  again.play_to_end(idle)
  expect again.riders == journey.riders
}

test "rocking without holding left makes every stop hard, and carries nobody past" {
  set_time_limit(120s)
  var journey = on_train(1842, each(4, 7))
  for _ in Station.all {
    journey.play_to_halt(lulling)
    expect journey.timetable.halts.last() == Halt.hard
    expect not journey.stages().any(stage => stage is some(:dozing | :sound_asleep))
  }

  expect journey.score().carried_past == 0
}

test "a soft stop makes nobody's stage lighter, and the brakes don't show on the gauge" {
  set_time_limit(120s)
  var journey = on_train(each(1842..1845), 7)
  var carriage = copy journey.bench.carriage
  while not journey.timetable.has_ended() {
    before = journey.stages()
    journey.play_tick(skillful)
    if journey.timetable.is_braking() {
      carriage.tick(-70.0)
      expect journey.bench.carriage.agitation == carriage.agitation
    }

    carriage = copy journey.bench.carriage
    if not journey.timetable.has_just_halted() { continue }

    // Only someone's leaving can disturb a neighbor.
    for seat, now in journey.stages() {
      is_by_a_gap = Side.all.any(side => journey.stages().get(seat + side.step) is some(none))
      if now is some(stage) and not is_by_a_gap {
        expect Int(stage) >= Int(before[seat] else stage)
      }
    }
  }

  expect journey.score().soft_stops == 5 and journey.score().carried_past >= 5
}

test "letting go two seconds before the halt, or shaking, makes a stop hard" {
  var journey = on_train(1842, 4)
  journey.play_ticks(23 * 120, skillful)
  journey.play_to_halt(each(idle, lulling))
  expect journey.timetable.halts == [Halt.hard]

  var shaken = on_train(1842, 4)
  for tick in 0..25 * 120 {
    shaken.advance(1, if tick / 10 % 2 == 0 { -45.0 } else { -400.0 })
    if tick >= 24 * 120 { expect shaken.bench.carriage.offset() < -40.0 }
  }

  expect shaken.bench.carriage.motion() == :rough and shaken.timetable.halts == [Halt.hard]
}

// A heap of four, who have just come softly into Yawnley.
fn heap_at_yawnley(stops: [Station]) -> Journey {
  var journey = with_stops(heap(2, 4), stops, random.new(1))
  journey.play_to_halt(skillful)
  expect journey.bench.is_one_heap() and journey.timetable.halts == [Halt.soft]
  journey
}

test "a heap sleeps through soft stops, which take four seconds, and each miss counts once" {
  var journey = heap_at_yawnley([:napford, :yawnley, :yawnley, :snorbury])
  journey.play_ticks(4 * 120 - 1, skillful)
  expect journey.timetable.is_alighting() and journey.score().carried_past == 0
  journey.play_tick(skillful)
  expect not journey.timetable.is_halted
  expect journey.riders.map(rider => rider.has_missed) == [false, true, true, false]

  var scores = [2] + List<Int>()
  while not journey.timetable.has_ended() {
    journey.play_tick(skillful)
    expect journey.bench.is_one_heap()
    if scores.last() != journey.score().carried_past { scores.push(journey.score().carried_past) }
  }

  expect scores == [2, 3, 4]
  expect journey.score() == Score { carried_past: 4, out_of: 4, soft_stops: 5 }
}

test "a hard stop ends the heap at the halt, and those who missed their stop get off and count" {
  var journey = heap_at_yawnley([:dozewell, :yawnley, :napford, :snorbury])
  journey.play_to_departure(lulling)
  while not journey.timetable.is_halted {
    expect journey.bench.is_one_heap()
    journey.play_tick(lulling)
  }

  expect not journey.bench.is_one_heap()
  expect journey.stages() == [some(Stage.nodding), none, none, some(Stage.nodding)]
  journey.play_to_departure(lulling)
  expect journey.leavers()[..4] == [none, some(Station.napford), some(Station.napford), none]
  expect journey.score().carried_past == 1
}

test "nobody gets off or on at the terminus, where the bench can still be rocked and poked" {
  var journey = heap_at_yawnley(calls)
  for _ in 0..3 { journey.play_to_halt(skillful) }
  journey.play_to_halt(lulling)
  expect journey.stages().all(stage => stage == Stage.nodding)
  journey.poke(1)
  expect journey.stages()[1] == Stage.awake
  journey.play_ticks(60 * 120, lulling)
  expect journey.timetable.has_ended() and journey.bench.is_one_heap()
  expect journey.leavers() == [none; 4]
  expect journey.score() == Score { carried_past: 4, out_of: 4, soft_stops: 4 }
}

test "a poke saves a due sleeper at any moment of the four seconds, and not after" {
  wait = each(0, 2 * 120, 4 * 120 - 1, 4 * 120, 5 * 120)
  var journey = heap_at_yawnley([:yawnley, :napford, :dozewell, :snorbury])
  journey.play_ticks(wait, skillful)
  journey.poke(0)
  journey.play_ticks(12 * 120, skillful)
  is_saved = wait < 4 * 120
  expect (journey.riders[0].place == :gone) == is_saved
  expect journey.score().carried_past == if is_saved { 0 } else { 1 }
}

test "someone who's poked and isn't due stays in their seat" {
  var journey = heap_at_yawnley([:napford, :napford, :dozewell, :snorbury])
  journey.poke(0)
  journey.play_ticks(4 * 120, skillful)
  expect journey.leavers() == [none; 4] and not journey.timetable.is_halted
}

test "a sleeper on someone who gets off topples first, and leaves too only if they're due" {
  (stop, wait) = (each(Station.yawnley, :napford), each(120, 400))
  var journey = heap_at_yawnley([stop, :yawnley, :dozewell, :snorbury])
  journey.play_ticks(wait, skillful)
  journey.poke(1)
  journey.play_tick(skillful)
  expect journey.stages()[..2] == [some(Stage.nodding), none]

  journey.play_ticks(60, skillful)
  expect journey.bench.passenger(0)?.is_toppling() == true
  journey.play_to_departure(skillful)
  expect (journey.riders[0].place == :gone) == (stop == :yawnley)
  expect journey.score().carried_past == 0
}

// Plays a stop from its halt, and checks it against the rules as a player would see them. Each poke
// and hush is a seat and a twentieth of a second. Returns how many ticks the train stood for.
fn expect_a_fair_stop(
  edit journey: Journey,
  play: Play,
  pokes: [(u8, u8)],
  hushes: [(u8, u8)] = [],
) -> Int {
  (station, seats) = (journey.timetable.station, journey.bench.passengers.size)
  aboard = journey.riders.filter(rider => rider.place != :gone).map(rider => rider.commuter)
  boarded = journey.riders.size
  var was_light = journey.riders.map(rider => rider.got_off_at == station), stood = 0
  while journey.timetable.is_halted {
    for (seat, when) in pokes {
      if stood == 6 * Int(when) { journey.poke(Int(seat) % seats) }
    }

    for (seat, when) in hushes {
      if stood == 6 * Int(when) { journey.hush(Int(seat) % seats) }
    }

    for index, rider in journey.riders[..boarded] {
      stage = journey.stages()[rider.seat] else continue
      if stood < 4 * 120 and rider.place == :seated and not stage.is_at_least(:dozing) {
        was_light[index] = true
      }
    }

    journey.play_tick(play)
    stood += 1
    expect stood <= 12 * 120
    expect stood >= 4 * 120 or journey.riders.size == boarded
    expect_no_overlap(journey.bench.crowd)

    // Nobody is pinned down, and so has to finish rising through a head.
    for rider in journey.riders {
      if rider.place is :walking_off(body) { expect body.posture.rise > 0.9 }
    }
  }

  expect stood >= 4 * 120
  for index, rider in journey.riders[..boarded] {
    if not aboard.has(rider.commuter) { continue }
    is_due = Int(rider.stop) <= Int(station)
    expect (rider.place == :gone) == (is_due and was_light[index])
    if rider.place != :gone { expect rider.has_missed == is_due }
    if rider.place == :gone and rider.stop == station { expect not rider.has_missed }
  }

  newcomers = journey.riders[boarded..]
  expect newcomers.all(rider => Int(rider.stop) > Int(station))
  in_sight = aboard + newcomers.map(rider => rider.commuter)
  expect Set.of(in_sight.map(person => person.look.coat)).size == in_sight.size
  expect Set.of(journey.riders.map(rider => rider.commuter.name)).size == journey.riders.size

  // The bench is full, of just those who haven't got off.
  staying = journey.riders.filter(rider => rider.place != :gone).sorted_by(rider => rider.seat)
  expect staying.map(rider => some(rider.commuter))
    == journey.bench.passengers.map(person => person?.commuter)
  expect journey.bench.crowd.bodies.all(body => body is some(sitter) and sitter.posture.rise < 0.1)
  stood
}

test "any stop is fair, whoever is asleep or due, and whatever the player does" (
  train: Int,
  seats: Berths,
  riders: [(Stage, Bool); 7],
  play: Play,
  pokes: [(u8, u8); 3],
  hushes: [(u8, u8); 2],
) {
  set_time_limit(240s)
  var people = commuters.on_train(train, seats)
  for seat, edit person in people { person.boards_as = riders[seat].0 }
  stops = riders.map(((_, is_due)) => if is_due { Station.yawnley } else { Station.napford })
  var journey = with_stops(Bench(people), stops, random.new(train))
  journey.play_to_halt(play)
  _ = expect_a_fair_stop(edit journey, play, pokes, hushes: hushes)
}

test "a whole bench can change hands, though it's shaken or rocked for the whole stop" {
  set_time_limit(120s)
  play = Play { ..skillful, at_the_station: each(Hand.gentle, :brisk, :rough) }
  var journey = with_stops(heap(1, 7), [Station.yawnley; 7], random.new(1))
  journey.play_to_halt(play)
  _ = expect_a_fair_stop(edit journey, play, [(3, 0)])
  expect journey.riders.size == 14
}

test "each stop of a long journey is fair" {
  set_time_limit(120s)
  var journey = on_train(each(1842..1845), each(4, 7))
  for play in [skillful, Play { ..skillful, at_the_station: :rough }, lulling, skillful] {
    journey.play_to_halt(play)
    _ = expect_a_fair_stop(edit journey, play, [(1, 79), (2, 100)])
  }
}

test "Yuki, who's resting on Bo, doesn't object to Bo's head, and Bo leaves it there" {
  var journey = on_train(2027, 7), ticks_together = 0
  people = journey.riders.map(rider => rider.commuter.name)
  (some(yuki), some(bo)) = (people.find("Yuki"), people.find("Bo")) else panic("they're aboard")
  toward_yuki: Side = if yuki < bo { :left } else { :right }
  for _ in 0..25 * 120 {
    journey.play_tick(skillful)
    (some(host), some(guest)) =
      (journey.bench.passenger(yuki), journey.bench.passenger(bo)) else break
    if host.is_resting()
        and guest.resting_weight() > host.patience()
        and guest.side != toward_yuki
        and journey.bench.crowd.is_head_touching(bo, toward_yuki) {
      expect host.reaction(toward_yuki.opposite()) == :at_ease and not guest.is_straining
      ticks_together += 1
    }
  }

  expect ticks_together >= 300
}

fn Journey.hushed_seats(self) -> List<Int> {
  [0, 1, 2, 3, 4, 5, 6].filter(seat => @bench.passenger(seat)?.is_hushed() == true)
}

test "however often it's tried, there's one hush from each departure, and no limit at the end" {
  set_time_limit(120s)
  var journey = on_train(1842, each(4, 7)), hushed_before = List<Station>()
  saves_until = each(Station.yawnley, :dozewell)
  while not journey.timetable.has_ended() {
    for seat in 0..journey.bench.passengers.size {
      if Int(journey.timetable.station) < Int(saves_until) { continue }
      journey.hush(seat)
      if journey.hushed_seats().is_empty() { continue }
      hushed_before.push(journey.timetable.station)
      journey.poke(seat)
    }

    journey.play_tick(lulling)
  }

  expect hushed_before == Station.all[Int(saves_until)..]
  for seat in 0..3 { journey.hush(seat) }
  expect journey.hushed_seats() == [0, 1, 2]
}

test "a hush that's refused isn't spent" {
  var shaken = on_train(1842, 4)
  shaken.play_ticks(120, Play { on_the_way: :rough })
  before = each(on_train(1842, 4), shaken, heap_at_yawnley(calls))
  var journey = copy before
  journey.hush(0)
  expect journey.bench == before.bench and not journey.is_hush_used
}

test "a hush before a soft stop carries someone past, who'd have got off without it" {
  is_hushed = each(false, true)
  var journey = on_train(1842, 4)
  journey.play_ticks(18 * 120, skillful)
  journey.poke(1)
  if is_hushed { journey.hush(1) }
  journey.play_to_halt(skillful)
  journey.play_to_departure(skillful)
  expect journey.riders[1].stop == :yawnley and journey.riders[1].has_missed == is_hushed
}

test "once someone who's due has been awake or toppling at open doors, no hush is spent on them" {
  (seat, delay) = each((1, 0), (0, 1), (0, 10), (0, 170))
  var journey = heap_at_yawnley([:yawnley, :yawnley, :dozewell, :snorbury])
  journey.play_ticks(120, skillful)
  journey.poke(1)
  journey.play_ticks(delay, skillful)
  expect journey.bench.can_hush(seat) and not journey.can_hush(seat)
  journey.hush(seat)
  expect journey.hushed_seats().is_empty() and not journey.is_hush_used
  journey.play_to_departure(skillful)
  expect journey.leavers()[..2] == [some(Station.yawnley); 2] and journey.score().carried_past == 0
}

test "someone who's due and is woken after the doors' four seconds can be hushed" {
  wait = each(4 * 120 - 1, 4 * 120)
  var journey = heap_at_yawnley([:yawnley, :napford, :dozewell, :snorbury])
  journey.play_ticks(wait, skillful)
  journey.poke(0)
  expect journey.can_hush(0) == (wait == 4 * 120)
}

test "a stop is fair whenever a toppling sleeper is hushed" {
  set_time_limit(120s)
  (leaver, toppler) = each((1, 0), (2, 3))
  stops = [0, 1, 2, 3].map(seat => if seat == leaver { Station.yawnley } else { Station.napford })
  var journey = heap_at_yawnley(stops)
  hush = (u8(toppler), u8(each(21, 23, 26, 35)))
  _ = expect_a_fair_stop(edit journey, skillful, [(u8(leaver), 20)], hushes: [hush])
}

// Sums up how deep everyone is and where their head is, over every tick of a journey.
fn fingerprint(train: Int, seats: Berths, play: Play) -> (Int, Int) {
  var journey = on_train(train, seats), depths = 0, heads = 0.0
  while not journey.timetable.has_ended() {
    journey.play_tick(play)
    depths += journey.bench.passengers.sum(person => person?.sleep.depth else 0)
    for body in journey.bench.crowd.bodies { heads += body?.skeleton.head().y else 0.0 }
  }

  (depths, heads.round().to_int() else panic("a head is nowhere"))
}

// These figures were recorded from the simulation, so any change to how a ride goes shows here.
test "four journeys without a hush give their recorded depths of sleep and heights of heads" {
  set_time_limit(120s)
  shaken = Play { ..skillful, at_the_station: :rough }
  expect fingerprint(1842, 7, idle) == (1046047258, -19248307)
  expect fingerprint(1842, 7, skillful) == (3543836173, -15435295)
  expect fingerprint(3, 5, lulling) == (1851798239, -12711325)
  expect fingerprint(-9, 4, shaken) == (787804012, -10609641)
}
