// The whole simulation: a carriage, the minds on its bench and their bodies. This file plays a
// tick, whose steps are in the first three parts. The other three are what's done between ticks.
import ./bench_claims {
  all_mind_their_manners, all_reactions_suit, all_who_lean_back_are_welcome, are_all_awake,
  all_keep_their_seats, all_rest_on_someone, is_resting_on, is_same_person, is_taken, depth_of,
  stage_of, is_no_deeper, leaves_shoulders_alone, nobody_drops_off, shrugs_dislodge_heads,
  all_follow_their_hushes, is_hushed, nobody_is_newly_hushed, only_rousing_ends_a_hush, top_pace,
}
import ./body_language { intent_of }
import ./commuters { Commuter, Seats }
import ./passenger { Passenger, Senses, rests_as_felt }
import ./physics/body { Body, Intent, standing }
import ./physics/carriage { Carriage }
import ./physics/crowd { Crowd }
import ./physics/skeleton { Build, Side }
import ./rules/clearance { nobody_steps_in, nobody_steps_out, nothing_passes_through }
import ./rules/manners { Reaction, Weight }
import ./rules/sleep { Stage, deepest, stage_depth }
import ./rules/ticks

part bench/pokes, bench/heads, bench/heap
part bench/hush, bench/brakes, bench/seating

pub const seat_width = 132.0

pub type Bench {
  pub readonly carriage: Carriage,
  // An empty seat has none. Someone who's standing up has left it, though their body is still
  // there.
  pub readonly passengers: List<Passenger?>,
  pub readonly crowd: Crowd,
  ripples: List<Ripple> = [],
  ticks_settled: Int = 0,
}
  claim @passengers.size == @crowd.bodies.size
  claim every seat, person in @passengers { person is none or @crowd.bodies[seat] is not none }
  claim all_rest_on_someone(@passengers)

pub fn Bench.new(people: [Commuter]) -> Bench {
  require people.size <= commuters.most_seats

  claim never panics
  claim result.passengers.size == people.size and result.carriage.is_at_rest()
  claim every person in result.passengers { person is not none and not is_hushed(person) }

  var passengers = List<Passenger?>(), builds = List<Build>()
  for seat, person in people {
    invariant passengers.size == seat and builds.size == seat
    invariant every other in 0..seat { builds[other].seat_x == seat_x(other, people.size) }

    passengers.push(Passenger(person, seat))
    builds.push(build_of(person, seat_x(seat, people.size)))
  }

  Bench { carriage: Carriage(), passengers, crowd: Crowd(builds) }
}

pub fn on_train(number: Int, seats: Seats) -> Bench {
  // Everyone fits their seat, whatever the train.
  claim never panics
  claim result.passengers.size == seats

  Bench(commuters.on_train(number, seats))
}

pub fn seat_x(seat: Int, seats: Int) -> F64 {
  claim if 0 <= seat < seats <= commuters.most_seats { -400.0 <= result <= 400.0 }

  (F64(seat) - (F64(seats) - 1.0) / 2.0) * seat_width
}

pub fn build_of(person: Commuter, x: F64) -> Build {
  Build {
    seat_x: x,
    back_length: person.back_length,
    head_radius: person.head_radius(),
    head_mass: F64(person.head_weight) / 5000.0,
  }
}

// Plays one frame. `pull` is where a hand is dragging the carriage to, if one is.
pub fn Bench.advance(edit self, frame: ticks.Frame, pull: F64?) {
  claim all_keep_their_seats(old @passengers, @passengers)
  claim nobody_is_newly_hushed(old @passengers, @passengers)

  // From one picture to the next, nobody sinks by more than one stage.
  claim every seat in 0..@passengers.size {
    Int(stage_of(@passengers[seat])) <= Int(stage_of(old @passengers[seat])) + 1
  }

  // Left alone, nobody sinks past nodding, and while the gauge shows rough, everyone's awake.
  spec is_left_alone = pull is none and old @carriage.is_at_rest()
  claim if is_left_alone {
    @carriage.is_at_rest() and nobody_drops_off(old @passengers, @passengers)
  }

  claim if frame > 0 and @carriage.motion() == :rough { are_all_awake(@passengers) }

  // Each tick is played, and in the picture that results, every reaction suits the figures on show.
  claim Bench.tick.calls.size == frame
  claim if frame > 0 { all_reactions_suit(@passengers) } else { identical(self, old self) }
  claim if frame > 0 { all_who_lean_back_are_welcome(@passengers) }

  // No rocking breaks up a heap, unless the gauge shows it as rough.
  spec was_heap = old @is_one_heap() and old @carriage.motion() != :rough
  claim if was_heap { @is_one_heap() or @carriage.motion() == :rough }

  for played in 0..frame {
    // A rough spell outlasts the frame, so one that broke the heap still shows at its end.
    invariant if was_heap {
      if @carriage.motion() == :rough {
        @carriage.stays_rough_for(frame - played)
      } else {
        @is_one_heap()
      }
    }

    invariant every seat in 0..@passengers.size {
      depth_of(@passengers[seat])
        <= depth_of(old @passengers[seat]) + played * top_pace(old @passengers[seat])
    }

    @tick(pull, 0.0)
  }
}

// `braking` is a push to the right, which moves bodies and not minds.
pub fn Bench.tick(edit self, pull: F64?, braking: F64) {
  claim every seat, body in @crowd.bodies { (body is none) == (old @crowd.bodies[seat] is none) }
  claim every seat in 0..@passengers.size {
    depth_of(@passengers[seat]) <= depth_of(old @passengers[seat]) + top_pace(old @passengers[seat])
  }

  claim all_follow_their_hushes(old @passengers, @passengers, @carriage.motion())
  claim all_reactions_suit(@passengers)
  claim nothing_passes_through(old @crowd.outlines(), @crowd.outlines())
  claim @carriage.can_follow(old @carriage)
  claim if pull is none and old @carriage.is_at_rest() { @carriage.is_at_rest() }
  claim if @carriage.motion() == :still { nobody_drops_off(old @passengers, @passengers) }
  claim if @carriage.motion() == :rough { are_all_awake(@passengers) }
  claim if old @is_one_heap() and @carriage.motion() != :rough { @is_one_heap() }
  claim all_mind_their_manners(old @passengers, @passengers)
  claim all_who_lean_back_are_welcome(@passengers)
  claim @has_passed_on(old @ripples)
  claim shrugs_dislodge_heads(old @passengers, @passengers)
  claim all_keep_their_seats(old @passengers, @passengers)
  claim every seat in 0..@passengers.size { @rests_as_felt_on(old self, seat) }

  @carriage.tick(pull, braking: braking)
  @spread_ripples()

  // Starts only rouse people, so the same ones are there for the rest of the tick.
  prove all_keep_their_seats(old @passengers, @passengers)
  @tick_minds()
  prove all_keep_their_seats(old @passengers, @passengers)
  prove all_follow_their_hushes(old @passengers, @passengers, @carriage.motion())
  @judge_loads()
  @ticks_settled = if @has_everyone_settled() { min(@ticks_settled + 1, settling_ticks) } else { 0 }
  @crowd.tick(@intents(), @carriage.sway() + braking)
}

fn Bench.intents(self) -> List<Intent> {
  List.filled_by(@passengers.size, seat => match @passengers[seat] {
    some(person) => intent_of(person, @crowd.body(seat + person.side.step)?.posture.slide else 0.0)
    none => standing
  })
}

// This is none for an empty seat, and beyond the ends of the bench.
pub fn Bench.passenger(self, seat: Int) -> read Passenger? {
  if 0 <= seat < @passengers.size and @passengers[seat] is some(person) { person } else { none }
}

// This is 0 when everyone is wide awake, and 1 when everyone is sound asleep.
pub fn Bench.drowsiness(self) -> F64 {
  F64(@passengers.sum(person => person?.sleep.depth else 0)) / F64(@passengers.size * deepest)
}
