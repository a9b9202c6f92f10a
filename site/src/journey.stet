// A ride that calls at stations, where people get off or sleep through their stops.
import random { Rng }
import ./bench { Bench, seat_x }
import ./commuters { Seats }
import ./rider { Rider, rising_ticks }
import ./rules/ticks
import ./rules/timetable { Halt, Station, Timetable }

// Every station but the terminus.
const calls: [Station] = [:yawnley, :napford, :dozewell, :snorbury]

pub type Journey {
  pub readonly bench: Bench,
  pub readonly timetable: Timetable = Timetable(),
  // Everyone who has boarded, including those who have since got off.
  pub readonly riders: List<Rider>,
  rng: Rng,
}

// Each of the first four stations needs someone who's bound for it.
pub fn on_train(number: Int, seats: Seats) -> Journey {
  require seats >= calls.size

  // The stops have a stream of their own, so that the bench is the same as without a journey.
  var rng = random.stream(number, 1)
  var stops = List.filled_by(
    seats,
    seat => calls[if seat < calls.size { seat } else { rng.below(calls.size) }],
  )
  rng.shuffle(edit stops)
  with_stops(bench.on_train(number, seats), stops, rng)
}

fn with_stops(take bench: Bench, stops: [Station], take rng: Rng) -> Journey {
  riders = List.filled_by(bench.passengers.size, seat => Rider {
    commuter: bench.passengers[seat]?.commuter else panic("a journey starts with a full bench"),
    seat,
    stop: stops[seat],
  })

  Journey { bench, riders, rng }
}

pub fn Journey.poke(edit self, seat: Int) { @bench.poke(seat) }

// Plays one frame.
pub fn Journey.advance(edit self, frame: ticks.Frame, pull: F64?) {
  for _ in 0..frame { @tick(pull) }
}

// The bench goes last, so that its reactions have caught up with whoever came or went.
fn Journey.tick(edit self, pull: F64?) {
  @timetable.tick(@is_steady())
  if @timetable.has_just_halted() and @timetable.halts.last() == Halt.hard { @bench.stop_hard() }
  if @timetable.is_calling() { @call() }
  @bench.advance(1, pull, braking: @timetable.braking())
}

pub fn Journey.is_steady(self) -> Bool {
  timetable.is_steady(@bench.carriage.offset(), @bench.carriage.motion() == :rough)
}

// Plays one tick at a station.
fn Journey.call(edit self) {
  for index in 0..@riders.size { @walk(index) }
  if @timetable.are_doors_open() or @timetable.is_last_call() { @let_off() }
  if @timetable.is_last_call() {
    @mark_missed()
    @call_newcomers()
  }

  if @timetable.is_boarding() and not @riders.any(rider => rider.is_on_foot()) {
    @timetable.depart()
  }
}

// Everyone decides before anyone stands, so the order of the seats makes no difference.
fn Journey.let_off(edit self) {
  is_leaving = @riders.map(rider => @is_ready_to_leave(rider))
  for index in 0..@riders.size {
    if is_leaving[index] { @stand_up(index) }
  }
}

// Someone who's toppling catches themselves first, if there's time.
fn Journey.is_ready_to_leave(self, rider: Rider) -> Bool {
  person = @bench.passenger(rider.seat) else return false
  rider.is_due_at(@timetable.station)
    and not person.stage().is_at_least(:dozing)
    and (not person.is_toppling() or @timetable.is_last_call())
}

fn Journey.stand_up(edit self, index: Int) {
  @bench.stand_up(@riders[index].seat)
  @riders[index].place = :standing_up(rising_ticks)
  @riders[index].got_off_at = @timetable.station
}

fn Journey.mark_missed(edit self) {
  for edit rider in @riders {
    if rider.is_due_at(@timetable.station) { rider.has_missed = true }
  }
}

fn Journey.call_newcomers(edit self) {
  seats = @bench.passengers.size
  for seat in 0..seats {
    if @bench.passengers[seat] is not none { continue }

    in_sight =
      @riders.filter(other => other.got_off_at is none or other.got_off_at == @timetable.station)
    commuter = commuters.newcomer(
      edit @rng,
      @riders.map(other => other.commuter.name),
      in_sight.map(other => other.commuter.look.coat),
    )

    stop = Station.all[@rng.between(Int(@timetable.station) + 1, Int(Station.terminus))]
    @riders.push(rider.newcomer(commuter, seat, seats, stop, @empty_seats_beyond(seat)))
  }
}

// Those with furthest to go are first through each door.
fn Journey.empty_seats_beyond(self, seat: Int) -> Int {
  seats = @bench.passengers.size
  var count = 0
  for other, occupant in @bench.passengers {
    is_beyond = rider.way_out(other, seats) == rider.way_out(seat, seats)
      and seat_x(other, seats).abs() < seat_x(seat, seats).abs()
    if occupant is none and is_beyond { count += 1 }
  }

  count
}

// Neighbors make room for a newcomer who's this close, so they're upright when they're needed.
const nearby = 170.0

// Plays one tick for someone who may be on their feet.
fn Journey.walk(edit self, index: Int) {
  (seat, seats, sway) = (@riders[index].seat, @bench.passengers.size, @bench.carriage.sway())
  @riders[index].place = match copy @riders[index].place {
    :walking_on(before) => {
      var body = before
      body.walk_toward(seat_x(seat, seats), sway)
      distance = body.distance_to(seat_x(seat, seats))
      if distance < nearby { @bench.make_room(seat) }
      is_in = distance < 0.5 and @bench.try_seat(seat, @riders[index].commuter, body)
      if is_in { :sitting_down(rising_ticks) } else { :walking_on(body) }
    }
    :sitting_down(ticks_left) => {
      @bench.make_room(seat)
      if ticks_left > 1 { :sitting_down(ticks_left - 1) } else { :seated }
    }
    :standing_up(ticks_left) if ticks_left > 1 => :standing_up(ticks_left - 1)
    :standing_up(_) => :walking_off(@bench.step_out(seat))
    :walking_off(before) => {
      var body = before
      body.walk_toward(rider.outside(seat, seats), sway)
      if body.distance_to(rider.outside(seat, seats)) < 0.5 { :gone } else { :walking_off(body) }
    }
    :seated | :gone => return
  }
}

// The rider who's in a seat.
pub fn Journey.rider_in(self, seat: Int) -> read Rider? {
  @riders.first_where(rider => rider.seat == seat and rider.is_on_bench())
}

pub data Score { carried_past: Int, out_of: Int, soft_stops: Int }

pub fn Journey.score(self) -> Score {
  Score {
    carried_past: @riders.count(rider => rider.has_missed),
    out_of: @riders.count(rider => rider.stop != :terminus),
    soft_stops: @timetable.halts.count(halt => halt == :soft),
  }
}
