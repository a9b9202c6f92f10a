// A ride that calls at stations, where people get off or sleep through their stops.
import random { Rng }
import ./bench { Bench }
import ./bench_claims {
  all_keep_to_their_pace, heap_outlasts_a_frame, heap_outlasts_a_tick, is_no_deeper,
  keeps_frame_rules, keeps_tick_rules, nobody_is_newly_hushed,
}
import ./commuters { Seats }
import ./floor_plan { seat_x }
import ./journey_claims {
  all_who_must_get_off_do, are_all_light, are_misses_right, can_be_told_from, has_stopped_hard,
  have_only_walked, is_bound_to_leave, is_due, is_listed, is_where_listed, keeps_journey_rules,
  no_train_leaves_early, only_those_who_may_get_off_do, share_a_seat,
}
import ./rider { Rider, rising_ticks }
import ./rules/clearance { nobody_steps_in, nobody_steps_out }
import ./rules/ticks
import ./rules/timetable { Halt, Station, Timetable }

// Every station but the terminus.
const calls: [Station] = [:yawnley, :napford, :dozewell, :snorbury]

pub type Journey {
  pub readonly bench: Bench,
  pub readonly timetable: Timetable = Timetable(),
  // Everyone who has boarded, including those who have since got off.
  pub readonly riders: List<Rider>,
  // Whether anyone has been hushed since the train last set off.
  pub readonly is_hush_used: Bool = false,
  rng: Rng,
}
  // Everyone who has boarded is either aboard, just once, or has got off.
  claim every rider in @riders { is_where_listed(rider, @bench.passengers) }
  claim every seat, person in @bench.passengers { person is none or is_listed(@riders, seat) }
  claim every a in 0..@riders.size {
    every b in 0..@riders.size { a == b or not share_a_seat(@riders[a], @riders[b]) }
  }
  // Nobody gets off early, or at the terminus.
  claim every rider in @riders {
    if rider.got_off_at is some(at) {
      Int(rider.stop) <= Int(at) <= Int(@timetable.station) and at != :terminus
    }
  }
  // Between stations, every seat is filled and nobody is on their feet.
  claim if not @timetable.is_calling() {
    (every person in @bench.passengers { person is not none })
      and every rider in @riders { not rider.is_on_foot() }
  }
  claim every rider in @riders {
    rider.place is not :walking_on(_) or @timetable.is_boarding()
  }

// Each of the first four stations needs someone who's bound for it.
pub fn on_train(number: Int, seats: Seats) -> Journey {
  require seats >= calls.size

  claim result.riders.size == seats and are_misses_right(result.riders, result.timetable)
  claim not result.is_hush_used

  // The stops have a stream of their own, so that the bench is the same as without a journey.
  var rng = random.stream(number, 1)
  var stops = List.filled_by(
    seats,
    seat => calls[if seat < calls.size { seat } else { rng.below(calls.size) }],
  )
  rng.shuffle(edit stops)
  with_stops(bench.on_train(number, seats), stops, rng)
}

fn with_stops(take bench: Bench, stops: [Station], take rng: Rng) -> Journey {
  claim result.riders.size == old bench.passengers.size
    and are_misses_right(result.riders, result.timetable)

  riders = List.filled_by(bench.passengers.size, seat => Rider {
    commuter: bench.passengers[seat]?.commuter else panic("a journey starts with a full bench"),
    seat,
    stop: stops[seat],
  })

  Journey { bench, riders, rng }
}

pub fn Journey.poke(edit self, seat: Int) {
  claim identical(self, Journey { ..old self, bench: @bench })
  claim Bench.poke.calls.size == 1
  claim nobody_is_newly_hushed(old @bench.passengers, @bench.passengers)

  @bench.poke(seat)
}

pub fn Journey.can_hush(self, seat: Int) -> Bool {
  (not @is_hush_used or @timetable.has_ended())
    and @bench.can_hush(seat)
    and not @must_get_off(seat)
}

// Once someone has woken for their stop while there's time to get off, sleep can't keep them
// aboard.
fn Journey.must_get_off(self, seat: Int) -> Bool {
  @timetable.is_alighting()
    and @riders.any(rider => rider.seat == seat and @is_awake_for_stop(rider))
}

// Whether someone is due, and no deeper than nodding.
fn Journey.is_awake_for_stop(self, rider: Rider) -> Bool {
  person = @bench.passenger(rider.seat) else return false
  rider.is_due_at(@timetable.station) and not person.stage().is_at_least(:dozing)
}

pub fn Journey.hush(edit self, seat: Int) {
  claim identical(self, Journey { ..old self, bench: @bench, is_hush_used: @is_hush_used })
  spec is_at_the_end = old @timetable.is_halted and old @timetable.station == :terminus
  spec is_too_late = any rider in old @riders {
    rider.seat == seat and is_bound_to_leave(rider, old @bench.passengers, old @timetable)
  }

  claim if old @bench.can_hush(seat)
      and (is_at_the_end or not old @is_hush_used)
      and not is_too_late {
    Bench.hush.calls.size == 1
      and @is_hush_used
      and @bench.passengers[seat] is some(person)
      and person.is_newly_hushed()
  } else {
    identical(self, old self)
  }

  claim every other, person in @bench.passengers {
    other == seat or identical(person, old @bench.passengers[other])
  }

  if not @can_hush(seat) { return }
  @bench.hush(seat)
  @is_hush_used = true
}

// Plays one frame.
pub fn Journey.advance(edit self, frame: ticks.Frame, pull: F64?) {
  claim Journey.tick.calls.size == frame
  claim if frame == 0 { identical(self, old self) }
  claim keeps_journey_rules(old self, self)
  claim keeps_frame_rules(old @bench, @bench, pull, frame)
  claim has_stopped_hard(old self, self) or heap_outlasts_a_frame(old @bench, @bench, 0)

  for played in 0..frame {
    invariant all_keep_to_their_pace(old @bench.passengers, @bench.passengers, played)

    // As for the bench alone, unless a hard stop has ended the heap.
    invariant has_stopped_hard(old self, self)
      or heap_outlasts_a_frame(old @bench, @bench, frame - played)

    @tick(pull)
  }
}

// The bench goes last, so that its reactions have caught up with whoever came or went.
fn Journey.tick(edit self, pull: F64?) {
  claim Bench.tick.calls.size == 1
  claim keeps_tick_rules(old @bench, @bench, pull)
  claim keeps_journey_rules(old self, self)
  claim no_train_leaves_early(old @timetable, @timetable)
  claim only_those_who_may_get_off_do(old self, self)
  claim all_who_must_get_off_do(old self, self)

  // A hard stop leaves nobody deeper than nodding. No other stop jolts anyone, or ends a heap.
  claim if has_stopped_hard(old self, self) { are_all_light(@bench.passengers) }
  claim has_stopped_hard(old self, self) or Bench.stop_hard never called
  claim has_stopped_hard(old self, self) or heap_outlasts_a_tick(old @bench, @bench)

  @timetable.tick(@is_steady())
  if @timetable.has_just_halted() and @timetable.halts.last() == Halt.hard { @bench.stop_hard() }
  prove is_no_deeper(@bench.passengers, old @bench.passengers)

  if @timetable.is_alighting() or @timetable.is_last_call() { @let_off() }
  prove all_who_must_get_off_do(old self, self)

  if @timetable.is_last_call() {
    @mark_missed()
    @call_newcomers()
  }

  if @timetable.is_boarding() { @let_on() }
  if @timetable.is_calling() { @see_off() }
  if @timetable.is_boarding() and @is_everyone_seated() {
    @timetable.depart()
    @is_hush_used = false
  }

  @bench.tick(pull, @timetable.braking())
}

pub fn Journey.is_steady(self) -> Bool {
  timetable.is_steady(@bench.carriage.offset(), @bench.carriage.motion() == :rough)
}

fn Journey.is_everyone_seated(self) -> Bool {
  @bench.passengers.all(person => person is not none)
    and not @riders.any(rider => rider.is_on_foot())
}

// What stays true of the bench as people come and go.
spec fn Journey.has_only_roused(self, before: Journey) -> Bool {
  identical(@timetable, before.timetable)
    and @is_hush_used == before.is_hush_used
    and nobody_is_newly_hushed(before.bench.passengers, @bench.passengers)
    and identical(@bench.carriage, before.bench.carriage)
    and is_no_deeper(@bench.passengers, before.bench.passengers)
    and if before.bench.is_one_heap() { identical(@bench, before.bench) }
}

// Everyone decides before anyone stands, so the order of the seats makes no difference.
fn Journey.let_off(edit self) {
  proved require @timetable.is_calling()

  claim @has_only_roused(old self) and identical(@bench.crowd, old @bench.crowd)
  claim @riders.size == old @riders.size
  claim every index, was in old @riders {
    identical(
      @riders[index],
      if old @is_ready_to_leave(was) { was.risen_at(@timetable.station) } else { was },
    )
  }

  is_leaving = @riders.map(rider => @is_ready_to_leave(rider))
  for index in 0..@riders.size {
    invariant every other, was in old @riders {
      identical(
        @riders[other],
        if other < index and is_leaving[other] { was.risen_at(@timetable.station) } else { was },
      )
    }

    if is_leaving[index] { @stand_up(index) }
  }
}

// Someone who's toppling catches themselves first, if there's time.
fn Journey.is_ready_to_leave(self, rider: Rider) -> Bool {
  is_toppling = @bench.passenger(rider.seat)?.is_toppling() == true
  @is_awake_for_stop(rider) and (not is_toppling or @timetable.is_last_call())
}

fn Journey.stand_up(edit self, index: Int) {
  proved require 0 <= index < @riders.size and @timetable.is_calling()
  proved require @riders[index].is_due_at(@timetable.station)

  claim identical(@timetable, old @timetable) and identical(@bench.carriage, old @bench.carriage)
  claim is_no_deeper(@bench.passengers, old @bench.passengers)
  claim @is_hush_used == old @is_hush_used
  claim nobody_is_newly_hushed(old @bench.passengers, @bench.passengers)
  claim identical(@bench.crowd, old @bench.crowd) and @riders.size == old @riders.size
  claim every other, was in old @riders {
    identical(@riders[other], if other == index { was.risen_at(@timetable.station) } else { was })
  }

  @bench.stand_up(@riders[index].seat)
  @riders[index] = @riders[index].risen_at(@timetable.station)
}

fn Journey.mark_missed(edit self) {
  proved require @timetable.is_calling()

  claim identical(self, Journey { ..old self, riders: @riders })
    and @riders.size == old @riders.size
  claim every index, was in old @riders {
    identical(@riders[index], Rider {
      ..was,
      has_missed: was.has_missed or is_due(was, @timetable.station),
    })
  }

  for edit rider in @riders {
    if rider.is_due_at(@timetable.station) { rider.has_missed = true }
  }
}

spec fn Journey.has_only_called(self, before: Journey) -> Bool {
  identical(@bench, before.bench)
    and identical(@timetable, before.timetable)
    and @is_hush_used == before.is_hush_used
    and @riders.size >= before.riders.size
    and every index, rider in @riders {
      if index < before.riders.size {
        identical(rider, before.riders[index])
      } else {
        rider.place is :walking_on(_)
          and Int(rider.stop) > Int(@timetable.station)
          and not rider.has_missed
      }
    }
}

fn Journey.call_newcomers(edit self) {
  proved require @timetable.is_boarding()
  proved require every rider in @riders { rider.place is not :walking_on(_) }

  claim @has_only_called(old self)

  for seat in 0..@bench.passengers.size {
    invariant every rider in @riders { rider.place is not :walking_on(_) or rider.seat < seat }

    if @bench.passengers[seat] is none { @call_newcomer(seat) }
  }
}

fn Journey.call_newcomer(edit self, seat: Int) {
  proved require @timetable.is_boarding() and 0 <= seat < @bench.passengers.size
  proved require every rider in @riders { rider.got_off_at is not none or rider.seat != seat }

  claim @has_only_called(old self) and @riders.size == old @riders.size + 1
  claim @riders[old @riders.size].seat == seat
  claim every other in old @riders {
    can_be_told_from(@riders[old @riders.size], other, @timetable.station)
  }

  in_sight =
    @riders.filter(other => other.got_off_at is none or other.got_off_at == @timetable.station)
  commuter = commuters.newcomer(
    edit @rng,
    @riders.map(other => other.commuter.name),
    in_sight.map(other => other.commuter.look.coat),
  )

  stop = Station.all[@rng.between(Int(@timetable.station) + 1, Int(Station.terminus))]
  ahead = @empty_seats_beyond(seat)
  @riders.push(rider.newcomer(commuter, seat, @bench.passengers.size, stop, ahead))
}

// Those with furthest to go are first through each door.
fn Journey.empty_seats_beyond(self, seat: Int) -> Int {
  seats = @bench.passengers.size
  var count = 0
  for other, occupant in @bench.passengers {
    is_beyond = rider.way_out(other, seats) == rider.way_out(seat, seats)
      and seat_x(other, seats).abs() < seat_x(seat, seats).abs()
    if occupant is none and is_beyond { count += 1 }
  }

  count
}

// Neighbors make room for a newcomer who's this close, so they're upright when they're needed.
const nearby = 170.0

spec fn Journey.has_only_let_on(self, before: Journey) -> Bool {
  @has_only_roused(before)
    and have_only_walked(before.riders, @riders)
    and nobody_steps_out(before.bench.crowd.outlines(), @bench.crowd.outlines())
}

fn Journey.let_on(edit self) {
  claim @has_only_let_on(old self)

  for index in 0..@riders.size { @walk_on(index) }
}

// Plays one tick for someone who may be getting on.
fn Journey.walk_on(edit self, index: Int) {
  proved require 0 <= index < @riders.size

  claim @has_only_let_on(old self)

  (seat, seats) = (@riders[index].seat, @bench.passengers.size)
  @riders[index].place = match copy @riders[index].place {
    :walking_on(before) => {
      prove @bench.passengers[seat] is none
      prove not @bench.is_one_heap()
      var body = before
      body.walk_toward(seat_x(seat, seats), @bench.carriage.sway())
      distance = body.distance_to(seat_x(seat, seats))
      if distance < nearby { @bench.make_room(seat) }
      is_in = distance < 0.5 and @bench.try_seat(seat, @riders[index].commuter, body)
      if is_in { :sitting_down(rising_ticks) } else { :walking_on(body) }
    }
    :sitting_down(ticks_left) => if ticks_left > 1 {
      :sitting_down(ticks_left - 1)
    } else {
      :seated
    }
    else => return
  }
}

spec fn Journey.has_only_seen_off(self, before: Journey) -> Bool {
  @has_only_roused(before)
    and have_only_walked(before.riders, @riders)
    and nobody_steps_in(before.bench.crowd.outlines(), @bench.crowd.outlines())
}

fn Journey.see_off(edit self) {
  claim @has_only_seen_off(old self)

  for index in 0..@riders.size { @walk_off(index) }
}

// Plays one tick for someone who may be getting off.
fn Journey.walk_off(edit self, index: Int) {
  proved require 0 <= index < @riders.size

  claim @has_only_seen_off(old self)

  (seat, seats) = (@riders[index].seat, @bench.passengers.size)
  @riders[index].place = match copy @riders[index].place {
    :standing_up(ticks_left) if ticks_left > 0 => :standing_up(ticks_left - 1)
    :standing_up(_) => :walking_off(@bench.step_out(seat))
    :walking_off(before) => {
      var body = before
      body.walk_toward(rider.outside(seat, seats), @bench.carriage.sway())
      if body.distance_to(rider.outside(seat, seats)) < 0.5 { :gone } else { :walking_off(body) }
    }
    else => return
  }
}

// The rider who's in a seat.
pub fn Journey.rider_in(self, seat: Int) -> read Rider? {
  @riders.first_where(rider => rider.seat == seat and rider.is_on_bench())
}

pub data Score { carried_past: Int, out_of: Int, soft_stops: Int }

pub fn Journey.score(self) -> Score {
  Score {
    carried_past: @riders.count(rider => rider.has_missed),
    out_of: @riders.count(rider => rider.stop != :terminus),
    soft_stops: @timetable.halts.count(halt => halt == :soft),
  }
}
