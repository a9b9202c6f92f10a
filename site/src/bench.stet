// The whole simulation: a carriage, the minds on its bench and their bodies. This file plays a
// tick, whose steps are in the first three parts. The other three are what's done between ticks.
import ./bench_claims {
  all_follow_their_hushes, all_keep_their_seats, all_keep_to_their_pace, all_mind_their_manners,
  all_rest_on_someone, all_who_lean_back_are_welcome, are_all_awake, depth_of,
  heap_outlasts_a_frame, heap_outlasts_a_tick, is_hushed, is_no_deeper, is_resting_on,
  is_same_person, is_taken, keeps_frame_rules, keeps_tick_rules, leaves_shoulders_alone,
  nobody_drops_off, only_rousing_ends_a_hush, shrugs_dislodge_heads, stage_of,
}
import ./body_language { intent_of }
import ./commuters { Commuter, Seats }
import ./floor_plan { seat_x }
import ./passenger { Passenger, Senses, rests_as_felt }
import ./physics/body { Body, Intent, standing }
import ./physics/carriage { Carriage }
import ./physics/crowd { Crowd }
import ./physics/skeleton { Build, Side }
import ./rules/clearance { nobody_steps_in, nobody_steps_out }
import ./rules/manners { Reaction, Weight }
import ./rules/sleep { Stage, deepest, stage_depth }
import ./rules/ticks

part bench/pokes, bench/heads, bench/heap
part bench/hush, bench/brakes, bench/seating

pub type Bench {
  pub readonly carriage: Carriage,
  // An empty seat has none. Someone who's standing up has left it, though their body is still
  // there.
  pub readonly passengers: List<Passenger?>,
  pub readonly crowd: Crowd,
  ripples: List<Ripple> = [],
  ticks_settled: Int = 0,
}
  claim @passengers.size == @crowd.bodies.size
  claim every seat, person in @passengers { person is none or @crowd.bodies[seat] is not none }
  claim all_rest_on_someone(@passengers)

pub fn Bench.new(people: [Commuter]) -> Bench {
  require people.size <= commuters.most_seats

  claim never panics
  claim result.passengers.size == people.size and result.carriage.is_at_rest()
  claim every person in result.passengers { person is not none and not is_hushed(person) }

  var passengers = List<Passenger?>(), builds = List<Build>()
  for seat, person in people {
    invariant passengers.size == seat and builds.size == seat
    invariant every other in 0..seat { builds[other].seat_x == seat_x(other, people.size) }

    passengers.push(Passenger(person, seat))
    builds.push(build_of(person, seat_x(seat, people.size)))
  }

  Bench { carriage: Carriage(), passengers, crowd: Crowd(builds) }
}

pub fn on_train(number: Int, seats: Seats) -> Bench {
  // Everyone fits their seat, whatever the train.
  claim never panics
  claim result.passengers.size == seats

  Bench(commuters.on_train(number, seats))
}

pub fn build_of(person: Commuter, x: F64) -> Build {
  Build {
    seat_x: x,
    back_length: person.back_length,
    head_radius: person.head_radius(),
    head_mass: F64(person.head_weight) / 5000.0,
  }
}

// Plays one frame. `pull` is where a hand is dragging the carriage to, if one is.
pub fn Bench.advance(edit self, frame: ticks.Frame, pull: F64?) {
  claim Bench.tick.calls.size == frame
  claim if frame == 0 { identical(self, old self) }
  claim keeps_frame_rules(old self, self, pull, frame)
  claim heap_outlasts_a_frame(old self, self, 0)
  claim all_keep_their_seats(old @passengers, @passengers)

  for played in 0..frame {
    invariant all_keep_to_their_pace(old @passengers, @passengers, played)

    // A rough spell that has broken the heap lasts for the rest of the frame.
    invariant heap_outlasts_a_frame(old self, self, frame - played)

    @tick(pull, 0.0)
  }
}

// `braking` is a push to the right, which moves bodies and not minds.
pub fn Bench.tick(edit self, pull: F64?, braking: F64) {
  claim keeps_tick_rules(old self, self, pull)
  claim all_keep_their_seats(old @passengers, @passengers)
  claim every seat, body in @crowd.bodies { (body is none) == (old @crowd.bodies[seat] is none) }
  claim @has_passed_on(old @ripples)
  claim if @carriage.motion() == :still { nobody_drops_off(old @passengers, @passengers) }
  claim all_follow_their_hushes(old @passengers, @passengers, @carriage.motion())
  claim every seat in 0..@passengers.size { @rests_as_felt_on(old self, seat) }
  claim all_mind_their_manners(old @passengers, @passengers)
  claim shrugs_dislodge_heads(old @passengers, @passengers)
  claim heap_outlasts_a_tick(old self, self)

  @carriage.tick(pull, braking: braking)
  @spread_ripples()

  // Starts only rouse people, so the same ones are there for the rest of the tick.
  prove all_keep_their_seats(old @passengers, @passengers)
  @tick_minds()
  prove all_keep_their_seats(old @passengers, @passengers)
  @judge_loads()
  @ticks_settled = if @has_everyone_settled() { min(@ticks_settled + 1, settling_ticks) } else { 0 }
  @crowd.tick(@intents(), @carriage.sway() + braking)
}

fn Bench.intents(self) -> List<Intent> {
  List.filled_by(@passengers.size, seat => match @passengers[seat] {
    some(person) => intent_of(person, @crowd.body(seat + person.side.step)?.posture.slide else 0.0)
    none => standing
  })
}

// This is none for an empty seat, and beyond the ends of the bench.
pub fn Bench.passenger(self, seat: Int) -> read Passenger? {
  if 0 <= seat < @passengers.size and @passengers[seat] is some(person) { person } else { none }
}

// This is 0 when everyone is wide awake, and 1 when everyone is sound asleep.
pub fn Bench.drowsiness(self) -> F64 {
  F64(@passengers.sum(person => person?.sleep.depth else 0)) / F64(@passengers.size * deepest)
}
