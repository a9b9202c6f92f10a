// The whole simulation: a carriage, the minds on its bench and their bodies.
import ./body_language { intent_of }
import ./commuters { Commuter, Seats }
import ./passenger { Passenger, Senses, judged_fairly }
import ./physics/body { Intent }
import ./physics/carriage { Carriage }
import ./physics/crowd { Crowd }
import ./physics/skeleton { Build, Side }
import ./rules/manners { Reaction, Weight }
import ./rules/sleep { deepest, fastest_pace }
import ./rules/ticks

pub const seat_width = 132.0

// How long it takes for one person's start to wake the next.
const ripple_ticks = 40

// A poke that's on its way to someone, through the neighbors between.
data Ripple { seat: Int, ticks_left: Int }

pub type Bench {
  pub readonly carriage: Carriage,
  pub readonly passengers: List<Passenger>,
  pub readonly crowd: Crowd,
  ripples: List<Ripple> = [],
}

pub fn Bench.new(people: [Commuter]) -> Bench {
  Bench {
    carriage: Carriage(),
    passengers: List.filled_by(people.size, seat => Passenger(people[seat], seat)),
    crowd: Crowd(
      List.filled_by(people.size, seat => build_of(people[seat], seat_x(seat, people.size)))
    ),
  }
}

pub fn seat_x(seat: Int, seats: Int) -> F64 { (F64(seat) - F64(seats - 1) / 2.0) * seat_width }

fn build_of(person: Commuter, x: F64) -> Build {
  Build {
    seat_x: x,
    back_length: person.back_length,
    head_radius: person.head_radius(),
    head_mass: F64(person.head_weight) / 5000.0,
  }
}

// Plays one frame. `pull` is where a hand is dragging the carriage to, if one is.
pub fn Bench.advance(edit self, frame: ticks.Frame, pull: F64?) {
  claim @passengers.size == old @passengers.size

  // From one picture to the next, nobody sinks by more than one stage.
  claim every seat in 0..@passengers.size {
    Int(@passengers[seat].stage()) <= Int(old @passengers[seat].stage()) + 1
  }

  for played in 0..frame {
    invariant every seat in 0..@passengers.size {
      @passengers[seat].sleep.depth <= old @passengers[seat].sleep.depth + played * fastest_pace
    }

    @tick(pull)
  }
}

fn Bench.tick(edit self, pull: F64?) {
  @carriage.tick(pull)
  @spread_ripples()
  @tick_minds()
  @judge_loads()
  @crowd.tick(@intents(), @carriage.sway())
}

// Wakes someone, and then one by one everybody in the same heap.
pub fn Bench.poke(edit self, seat: Int) {
  claim @passengers[seat].stage() == :awake
  claim is_no_deeper(@passengers, old @passengers)

  for side in Side.all {
    var reached = seat
    while @is_joined(reached, side) {
      reached += side.step
      @ripples.push(Ripple { seat: reached, ticks_left: (reached - seat).abs() * ripple_ticks })
    }
  }

  @passengers[seat].startle(:poke)
}

fn Bench.spread_ripples(edit self) {
  claim is_no_deeper(@passengers, old @passengers)

  for edit ripple in @ripples {
    ripple.ticks_left -= 1
    if ripple.ticks_left == 0 { @passengers[ripple.seat].startle(:neighbor) }
  }

  @ripples.retain(ripple => ripple.ticks_left > 0)
}

spec fn is_no_deeper(now: [Passenger], before: [Passenger]) -> Bool {
  now.size == before.size
    and every seat in 0..now.size { now[seat].sleep.depth <= before[seat].sleep.depth }
}

// Everyone senses before anyone acts, so the order of the seats makes no difference.
fn Bench.tick_minds(edit self) {
  claim @passengers.size == old @passengers.size
  claim every seat in 0..@passengers.size {
    @passengers[seat].sleep.depth <= old @passengers[seat].sleep.depth + fastest_pace
  }

  senses = List.filled_by(@passengers.size, seat => @senses(seat))
  for seat, edit person in @passengers { person.tick(senses[seat]) }
}

// This comes after everyone has sunk or turned, so that each reaction fits the figures on show.
fn Bench.judge_loads(edit self) {
  claim every seat in 0..@passengers.size {
    every side: Side {
      judged_fairly(old @passengers[seat], @passengers[seat], side, old @load(seat, side))
    }
  }

  loads = List.filled_by(@passengers.size, seat => (@load(seat, :left), @load(seat, :right)))
  for seat, edit person in @passengers { person.judge(loads[seat].0, loads[seat].1) }
}

fn Bench.intents(self) -> List<Intent> {
  List.filled_by(@passengers.size, seat => {
    host_body = @crowd.bodies.get(seat + @passengers[seat].side.step)
    intent_of(@passengers[seat], host_body?.posture.slide else 0.0)
  })
}

fn Bench.senses(self, seat: Int) -> Senses {
  Senses {
    motion: @carriage.motion(),
    sway: @carriage.sway(),
    only_side: Side.all.first_where(side => @passengers.get(seat - side.step) is none),
    inward: Side.all.first_where(side => side.sign * seat_x(seat, @passengers.size) < 0.0),
    is_head_touching: @crowd.is_head_touching(seat, @passengers[seat].side),
    welcome: @welcome(seat),
    host_breath_phase: @host(seat)?.breath_phase else 0.0,
  }
}

// The neighbor that someone leans toward.
fn Bench.host(self, seat: Int) -> read Passenger? {
  @passengers.get(seat + @passengers[seat].side.step)
}

fn Bench.welcome(self, seat: Int) -> Reaction {
  host = @host(seat) else return :at_ease
  host.reaction(@passengers[seat].side.opposite())
}

// The weight of the head on one of someone's shoulders.
fn Bench.load(self, seat: Int, side: Side) -> Weight? {
  guest = try @passengers.get(seat + side.step)
  if guest.is_resting() and guest.side == side.opposite() { guest.resting_weight() } else { none }
}

// Whether either of two neighbors has accepted the other's head.
pub fn Bench.is_joined(self, seat: Int, side: Side) -> Bool {
  neighbor = @passengers.get(seat + side.step) else return false
  @passengers[seat].reaction(side) == :accepting or neighbor.reaction(side.opposite()) == :accepting
}

pub fn Bench.is_one_heap(self) -> Bool {
  for seat in 1..@passengers.size {
    if not @is_joined(seat, :left) { return false }
  }

  @passengers.all(person => person.stage() == :sound_asleep)
}

// This is 0 when everyone is wide awake, and 1 when everyone is sound asleep.
pub fn Bench.drowsiness(self) -> F64 {
  F64(@passengers.sum(person => person.sleep.depth)) / F64(@passengers.size * deepest)
}
