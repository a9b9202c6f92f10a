// The whole simulation: a carriage, the minds on its bench and their bodies.
import ./bench_claims {
  all_mind_their_manners, all_reactions_suit, all_who_lean_back_are_welcome, are_all_awake,
  all_keep_their_seats, all_rest_on_someone, is_resting_on, is_same_person, is_taken, depth_of,
  stage_of, is_no_deeper, leaves_shoulders_alone, nobody_drops_off, shrugs_dislodge_heads,
  all_follow_their_hushes, is_hushed, nobody_is_newly_hushed, only_rousing_ends_a_hush, top_pace,
}
import ./body_language { intent_of }
import ./commuters { Commuter, Seats }
import ./passenger { Passenger, Senses, rests_as_felt }
import ./physics/body { Body, Intent, standing }
import ./physics/carriage { Carriage }
import ./physics/crowd { Crowd }
import ./physics/skeleton { Build, Side }
import ./rules/clearance { nobody_steps_in, nobody_steps_out, nothing_passes_through }
import ./rules/manners { Reaction, Weight }
import ./rules/sleep { Stage, deepest, stage_depth }
import ./rules/ticks

pub const seat_width = 132.0

// How long it takes for one person's start to wake the next.
const ripple_ticks = 40

// Sleepers have to stay together this long to be a heap, since a head may only be brushing past.
const settling_ticks = 2 * ticks.per_second

// A head that lies lightly on someone trembles in and out of touch, by less than this.
const tremble = 1.0

// A poke that's on its way to someone, through the neighbors between.
data Ripple { seat: Int, ticks_left: Int }

pub type Bench {
  pub readonly carriage: Carriage,
  // An empty seat has none. Someone who's standing up has left it, though their body is still
  // there.
  pub readonly passengers: List<Passenger?>,
  pub readonly crowd: Crowd,
  ripples: List<Ripple> = [],
  ticks_settled: Int = 0,
}
  claim @passengers.size == @crowd.bodies.size
  claim every seat, person in @passengers { person is none or @crowd.bodies[seat] is not none }
  claim all_rest_on_someone(@passengers)

pub fn Bench.new(people: [Commuter]) -> Bench {
  require people.size <= commuters.most_seats

  claim never panics
  claim result.passengers.size == people.size and result.carriage.is_at_rest()
  claim every person in result.passengers { person is not none and not is_hushed(person) }

  var passengers = List<Passenger?>(), builds = List<Build>()
  for seat, person in people {
    invariant passengers.size == seat and builds.size == seat
    invariant every other in 0..seat { builds[other].seat_x == seat_x(other, people.size) }

    passengers.push(Passenger(person, seat))
    builds.push(build_of(person, seat_x(seat, people.size)))
  }

  Bench { carriage: Carriage(), passengers, crowd: Crowd(builds) }
}

pub fn on_train(number: Int, seats: Seats) -> Bench {
  // Everyone fits their seat, whatever the train.
  claim never panics
  claim result.passengers.size == seats

  Bench(commuters.on_train(number, seats))
}

pub fn seat_x(seat: Int, seats: Int) -> F64 {
  claim if 0 <= seat < seats <= commuters.most_seats { -400.0 <= result <= 400.0 }

  (F64(seat) - (F64(seats) - 1.0) / 2.0) * seat_width
}

pub fn build_of(person: Commuter, x: F64) -> Build {
  Build {
    seat_x: x,
    back_length: person.back_length,
    head_radius: person.head_radius(),
    head_mass: F64(person.head_weight) / 5000.0,
  }
}

// Plays one frame. `pull` is where a hand is dragging the carriage to, if one is.
pub fn Bench.advance(edit self, frame: ticks.Frame, pull: F64?) {
  claim all_keep_their_seats(old @passengers, @passengers)
  claim nobody_is_newly_hushed(old @passengers, @passengers)

  // From one picture to the next, nobody sinks by more than one stage.
  claim every seat in 0..@passengers.size {
    Int(stage_of(@passengers[seat])) <= Int(stage_of(old @passengers[seat])) + 1
  }

  // Left alone, nobody sinks past nodding, and while the gauge shows rough, everyone's awake.
  spec is_left_alone = pull is none and old @carriage.is_at_rest()
  claim if is_left_alone {
    @carriage.is_at_rest() and nobody_drops_off(old @passengers, @passengers)
  }

  claim if frame > 0 and @carriage.motion() == :rough { are_all_awake(@passengers) }

  // Each tick is played, and in the picture that results, every reaction suits the figures on show.
  claim Bench.tick.calls.size == frame
  claim if frame > 0 { all_reactions_suit(@passengers) } else { identical(self, old self) }
  claim if frame > 0 { all_who_lean_back_are_welcome(@passengers) }

  // No rocking breaks up a heap, unless the gauge shows it as rough.
  spec was_heap = old @is_one_heap() and old @carriage.motion() != :rough
  claim if was_heap { @is_one_heap() or @carriage.motion() == :rough }

  for played in 0..frame {
    // A rough spell outlasts the frame, so one that broke the heap still shows at its end.
    invariant if was_heap {
      if @carriage.motion() == :rough {
        @carriage.stays_rough_for(frame - played)
      } else {
        @is_one_heap()
      }
    }

    invariant every seat in 0..@passengers.size {
      depth_of(@passengers[seat])
        <= depth_of(old @passengers[seat]) + played * top_pace(old @passengers[seat])
    }

    @tick(pull, 0.0)
  }
}

// `braking` is a push to the right, which moves bodies and not minds.
pub fn Bench.tick(edit self, pull: F64?, braking: F64) {
  claim every seat, body in @crowd.bodies { (body is none) == (old @crowd.bodies[seat] is none) }
  claim every seat in 0..@passengers.size {
    depth_of(@passengers[seat]) <= depth_of(old @passengers[seat]) + top_pace(old @passengers[seat])
  }

  claim all_follow_their_hushes(old @passengers, @passengers, @carriage.motion())
  claim all_reactions_suit(@passengers)
  claim nothing_passes_through(old @crowd.outlines(), @crowd.outlines())
  claim @carriage.can_follow(old @carriage)
  claim if pull is none and old @carriage.is_at_rest() { @carriage.is_at_rest() }
  claim if @carriage.motion() == :still { nobody_drops_off(old @passengers, @passengers) }
  claim if @carriage.motion() == :rough { are_all_awake(@passengers) }
  claim if old @is_one_heap() and @carriage.motion() != :rough { @is_one_heap() }
  claim all_mind_their_manners(old @passengers, @passengers)
  claim all_who_lean_back_are_welcome(@passengers)
  claim @has_passed_on(old @ripples)
  claim shrugs_dislodge_heads(old @passengers, @passengers)
  claim all_keep_their_seats(old @passengers, @passengers)
  claim every seat in 0..@passengers.size { @rests_as_felt_on(old self, seat) }

  @carriage.tick(pull, braking: braking)
  @spread_ripples()

  // Starts only rouse people, so the same ones are there for the rest of the tick.
  prove all_keep_their_seats(old @passengers, @passengers)
  @tick_minds()
  prove all_keep_their_seats(old @passengers, @passengers)
  prove all_follow_their_hushes(old @passengers, @passengers, @carriage.motion())
  @judge_loads()
  @ticks_settled = if @has_everyone_settled() { min(@ticks_settled + 1, settling_ticks) } else { 0 }
  @crowd.tick(@intents(), @carriage.sway() + braking)
}

spec fn Bench.rests_as_felt_on(self, before: Bench, seat: Int) -> Bool {
  (some(was), some(now)) = (before.passengers[seat], @passengers[seat]) else return true
  is_touching = before.host(seat) is not none and before.crowd.is_head_touching(seat, was.side)
  rests_as_felt(was, now, is_touching, before.welcome(seat))
}

pub fn Bench.stop_hard(edit self) {
  claim only_rousing_ends_a_hush(old @passengers, @passengers)
  claim every seat, person in @passengers {
    depth_of(person) <= Int(Stage.nodding) * stage_depth
      and person?.is_toppling() == old @passengers[seat]?.is_toppling()
  }

  claim leaves_shoulders_alone(old @passengers, @passengers)
  claim identical(self, Bench { ..old self, passengers: @passengers })
  claim all_keep_their_seats(old @passengers, @passengers)
  claim is_no_deeper(@passengers, old @passengers)
  claim every seat, person in @passengers {
    Int(stage_of(person)) == min(Int(stage_of(old @passengers[seat])), Int(Stage.nodding))
  }

  for edit occupant in @passengers {
    if edit occupant is some(person) { person.startle(:brakes) }
  }
}

// Someone leaves their seat, and whoever was resting on them topples into the gap. Their body rises
// in the row, and stays solid until it steps out.
pub fn Bench.stand_up(edit self, seat: Int) {
  require 0 <= seat < @passengers.size

  claim identical(@crowd, old @crowd) and identical(@carriage, old @carriage)
  claim is_no_deeper(@passengers, old @passengers)
  claim only_rousing_ends_a_hush(old @passengers, @passengers)
  claim leaves_shoulders_alone(old @passengers, @passengers)
  claim every other, person in @passengers {
    if other == seat {
      person is none
    } else if is_resting_on(old @passengers, other, seat) {
      is_same_person(old @passengers[other], person)
        and person is some(guest)
        and guest.is_toppling()
        and guest.stage() == :nodding
    } else {
      identical(person, old @passengers[other])
    }
  }

  for side in Side.all {
    if @load(seat, side) is not none and edit @passengers[seat + side.step] is some(guest) {
      guest.topple()
    }
  }

  @passengers[seat] = none

  // A start that was on its way to them isn't kept for the next person.
  @ripples.retain(ripple => ripple.seat != seat)
}

// Hands over the body of someone who has stood up.
pub fn Bench.step_out(edit self, seat: Int) -> Body {
  require @passengers[seat] is none and @crowd.bodies[seat] is not none

  claim identical(self, Bench { ..old self, crowd: @crowd })
  claim nobody_steps_in(old @crowd.outlines(), @crowd.outlines())

  @crowd.step_out(seat)
}

// Rouses anyone who's slumped where someone wants to sit.
pub fn Bench.make_room(edit self, seat: Int) {
  claim only_rousing_ends_a_hush(old @passengers, @passengers)
  claim leaves_shoulders_alone(old @passengers, @passengers)
  claim identical(self, Bench { ..old self, passengers: @passengers })
  claim all_keep_their_seats(old @passengers, @passengers)
  claim is_no_deeper(@passengers, old @passengers)
  claim every other, person in @passengers {
    if old @is_in_the_way(other, seat) {
      Int(stage_of(person)) == min(Int(stage_of(old @passengers[other])), Int(Stage.nodding))
    } else {
      identical(person, old @passengers[other])
    }
  }

  is_in_the_way = List.filled_by(@passengers.size, other => @is_in_the_way(other, seat))
  for other, edit occupant in @passengers {
    if is_in_the_way[other] and edit occupant is some(person) { person.startle(:newcomer) }
  }
}

fn Bench.is_in_the_way(self, other: Int, seat: Int) -> Bool {
  body = @crowd.body(other) else return false
  other != seat and body.skeleton.is_in_the_way_at(seat_x(seat, @passengers.size))
}

// Someone who's standing at an empty seat starts to sit down, if there's room.
pub fn Bench.try_seat(edit self, seat: Int, commuter: Commuter, body: Body) -> Bool {
  require 0 <= seat < @passengers.size and commuter.boards_as == :awake

  claim identical(@carriage, old @carriage) and @passengers.size == old @passengers.size
  claim nobody_steps_out(old @crowd.outlines(), @crowd.outlines())
  claim only_rousing_ends_a_hush(old @passengers, @passengers)
  claim if result { old @passengers[seat] is none } else { identical(@passengers, old @passengers) }
  claim every other, person in @passengers {
    if result and other == seat {
      person is some(newcomer) and identical(newcomer.commuter, commuter) and depth_of(person) == 0
    } else {
      identical(person, old @passengers[other])
    }
  }

  for other in 0..@passengers.size {
    if @is_in_the_way(other, seat) { return false }
  }

  if not @crowd.try_step_in(seat, body) { return false }
  @passengers[seat] = Passenger(commuter, seat)
  true
}

pub fn Bench.can_hush(self, seat: Int) -> Bool {
  claim result
    == (@carriage.motion() == :gentle
      and is_taken(@passengers, seat)
      and stage_of(@passengers[seat]) != :sound_asleep)

  person = @passenger(seat) else return false
  @carriage.motion() == :gentle and person.stage() != :sound_asleep
}

// Sets someone sinking quickly, though still a stage at a time.
pub fn Bench.hush(edit self, seat: Int) {
  claim identical(self, Bench { ..old self, passengers: @passengers })
  claim all_keep_their_seats(old @passengers, @passengers)
  claim every other, person in @passengers {
    if other == seat and old @can_hush(seat) {
      person is some(now) and old @passengers[seat] is some(was) and now.has_only_been_hushed(was)
    } else {
      identical(person, old @passengers[other])
    }
  }

  // It neither wakes anyone nor makes them skip a stage, and it can't disturb a heap.
  claim every other, person in @passengers { depth_of(person) == depth_of(old @passengers[other]) }
  claim if old @is_one_heap() { identical(@passengers, old @passengers) }

  if @can_hush(seat) and edit @passengers[seat] is some(person) { person.hush() }
}

// Wakes someone, and then one by one everybody in the same heap.
pub fn Bench.poke(edit self, seat: Int) {
  claim stage_of(@passengers[seat]) == :awake
  claim if old @passengers[seat] is none { identical(self, old self) }
  claim all_keep_their_seats(old @passengers, @passengers)
  claim identical(@crowd, old @crowd) and identical(@carriage, old @carriage)
  claim is_no_deeper(@passengers, old @passengers)
  claim leaves_shoulders_alone(old @passengers, @passengers)
  claim only_rousing_ends_a_hush(old @passengers, @passengers)
  claim if old @is_one_heap() {
    every other in 0..@passengers.size {
      other == seat or @is_due_to_wake(other, (other - seat).abs() * ripple_ticks)
    }
  }

  @start_ripples(seat, :left)
  @start_ripples(seat, :right)
  if edit @passengers[seat] is some(person) { person.startle(:poke) }
}

fn Bench.start_ripples(edit self, seat: Int, side: Side) {
  require 0 <= seat < @passengers.size

  claim identical(self, Bench { ..old self, ripples: @ripples })
  claim every ripple in old @ripples { @is_due_to_wake(ripple.seat, ripple.ticks_left) }
  spec is_unbroken = every other in 1..old @passengers.size { old @is_joined(other, :left) }
  claim if is_unbroken {
    every other in 0..@passengers.size {
      if (other - seat) * side.step > 0 {
        @is_due_to_wake(other, (other - seat).abs() * ripple_ticks)
      }
    }
  }

  var reached = seat
  while @is_joined(reached, side) {
    invariant 0 <= reached < @passengers.size and (reached - seat) * side.step >= 0
    invariant every other in min(seat, reached)..=max(seat, reached) {
      other == seat or @is_due_to_wake(other, (other - seat).abs() * ripple_ticks)
    }

    reached += side.step
    @ripples.push(Ripple { seat: reached, ticks_left: (reached - seat).abs() * ripple_ticks })
  }
}

spec fn Bench.is_due_to_wake(self, seat: Int, ticks_left: Int) -> Bool {
  any ripple in @ripples { ripple.seat == seat and ripple.ticks_left == ticks_left }
}

// Each start that was on its way has come a tick closer, or has arrived and woken someone.
spec fn Bench.has_passed_on(self, ripples: [Ripple]) -> Bool {
  every ripple in ripples {
    if ripple.ticks_left == 1 {
      0 <= ripple.seat < @passengers.size
        and not stage_of(@passengers[ripple.seat]).is_at_least(:dozing)
    } else {
      ripple.ticks_left < 1 or @is_due_to_wake(ripple.seat, ripple.ticks_left - 1)
    }
  }
}

fn Bench.spread_ripples(edit self) {
  claim if old @ripples.is_empty() { identical(self, old self) }
  claim every ripple in old @ripples {
    if ripple.ticks_left > 1 { @is_due_to_wake(ripple.seat, ripple.ticks_left - 1) }
  }

  claim every ripple in old @ripples {
    if ripple.ticks_left == 1 {
      0 <= ripple.seat < @passengers.size
        and not stage_of(@passengers[ripple.seat]).is_at_least(:nodding)
    }
  }

  claim is_no_deeper(@passengers, old @passengers)
  claim leaves_shoulders_alone(old @passengers, @passengers)
  claim only_rousing_ends_a_hush(old @passengers, @passengers)
  claim every seat, person in @passengers {
    identical(person, old @passengers[seat])
      or (person is some(now) and now.is_newly_woken_by_neighbor())
  }

  for edit ripple in @ripples {
    ripple.ticks_left -= 1
    if ripple.ticks_left > 0 { continue }
    if edit @passengers[ripple.seat] is some(person) { person.startle(:neighbor) }
  }

  @ripples.retain(ripple => ripple.ticks_left > 0)
}

// Everyone senses before anyone acts, so the order of the seats makes no difference.
fn Bench.tick_minds(edit self) {
  claim if @carriage.motion() == :still { nobody_drops_off(old @passengers, @passengers) }
  claim if @carriage.motion() == :rough { are_all_awake(@passengers) }
  claim if old @is_one_heap() and @carriage.motion() != :rough {
    every seat in 0..@passengers.size { @has_settled(seat) }
  }

  claim all_keep_their_seats(old @passengers, @passengers)
  claim every seat in 0..@passengers.size { @rests_as_felt_on(old self, seat) }

  claim leaves_shoulders_alone(old @passengers, @passengers)
  claim every seat in 0..@passengers.size {
    depth_of(@passengers[seat]) <= depth_of(old @passengers[seat]) + top_pace(old @passengers[seat])
  }

  claim all_follow_their_hushes(old @passengers, @passengers, @carriage.motion())
  claim every seat, person in @passengers {
    if old @passengers[seat] is some(was) and was.is_newly_woken_by_neighbor() {
      person is some(now) and now.is_roused()
    }
  }

  is_in_heap = @is_one_heap()
  senses = List.filled_by(@passengers.size, seat => @senses(seat, is_in_heap))
  for seat, edit occupant in @passengers {
    if edit occupant is some(person) { person.tick(senses[seat]) }
  }

  prove all_keep_their_seats(old @passengers, @passengers)
  prove all_rest_on_someone(@passengers)
  prove if is_in_heap and @carriage.motion() != :rough {
    every seat in 0..@passengers.size {
      old @has_settled(seat)
        and old @passengers[seat] is some(was)
        and @passengers[seat] is some(now)
        and senses[seat].is_restful(was.side)
        and now.sleeps_on(was.side)
    }
  }

  prove leaves_shoulders_alone(old @passengers, @passengers)
  prove if is_in_heap and @carriage.motion() != :rough {
    every seat in 0..@passengers.size { @welcome(seat) == old @welcome(seat) }
  }
}

// This comes after everyone has sunk or turned, so that each reaction fits the figures on show.
fn Bench.judge_loads(edit self) {
  claim if old @has_everyone_settled() {
    every seat in 0..@passengers.size { @has_settled(seat) }
  }

  claim all_mind_their_manners(old @passengers, @passengers)
  claim all_who_lean_back_are_welcome(@passengers)
  claim all_keep_their_seats(old @passengers, @passengers)
  claim every seat, person in @passengers {
    if old @passengers[seat] is some(was) and person is some(now) { now.has_only_reacted(was) }
  }

  loads = List.filled_by(@passengers.size, seat => (@load(seat, :left), @load(seat, :right)))
  host_patience = List.filled_by(@passengers.size, seat => @host(seat)?.patience() else 0)
  for seat, edit occupant in @passengers {
    if edit occupant is some(person) {
      person.judge(loads[seat].0, loads[seat].1, host_patience[seat])
    }
  }

  prove every seat, person in @passengers {
    if old @passengers[seat] is some(was) and person is some(now) { now.has_only_reacted(was) }
  }

  prove every seat in 0..@passengers.size {
    loads[seat].0 == bench_claims.weight_on(@passengers, seat, :left)
  }

  prove every seat in 0..@passengers.size {
    loads[seat].1 == bench_claims.weight_on(@passengers, seat, :right)
  }
}

fn Bench.intents(self) -> List<Intent> {
  List.filled_by(@passengers.size, seat => match @passengers[seat] {
    some(person) => intent_of(person, @crowd.body(seat + person.side.step)?.posture.slide else 0.0)
    none => standing
  })
}

// This is none for an empty seat, and beyond the ends of the bench.
pub fn Bench.passenger(self, seat: Int) -> read Passenger? {
  if 0 <= seat < @passengers.size and @passengers[seat] is some(person) { person } else { none }
}

fn Bench.senses(self, seat: Int, is_in_heap: Bool) -> Senses {
  Senses {
    motion: @carriage.motion(),
    sway: @carriage.sway(),
    only_side: Side.all.first_where(side => @passengers.get(seat - side.step) is none),
    inward: inward(seat, @passengers.size),
    is_head_touching: @passengers[seat] is some(person)
      and @host(seat) is not none
      and @crowd.is_head_touching(seat, person.side),
    is_head_imposing: @is_head_imposing(seat),
    is_in_heap,
    welcome: @welcome(seat),
    host_breath_phase: @host(seat)?.breath_phase else 0.0,
  }
}

// A head can be pushed onto the neighbor that its owner leans away from, where it isn't weighed. A
// neighbor who's resting on its owner doesn't mind.
fn Bench.is_head_imposing(self, seat: Int) -> Bool {
  person = @passenger(seat) else return false
  behind = person.side.opposite()
  neighbor = @passenger(seat + behind.step) else return false
  person.resting_weight() > neighbor.patience()
    and @load(seat, behind) is none
    and @crowd.is_head_touching(seat, behind, leeway: tremble)
}

fn inward(seat: Int, seats: Int) -> Side? {
  seats_to_the_right = seats - 1 - seat
  if seat == seats_to_the_right { return none }
  if seat < seats_to_the_right { Side.right } else { Side.left }
}

// The neighbor that someone leans toward.
fn Bench.host(self, seat: Int) -> read Passenger? {
  guest = try @passenger(seat)
  @passenger(seat + guest.side.step)
}

fn Bench.welcome(self, seat: Int) -> Reaction {
  guest = @passenger(seat) else return :at_ease
  host = @host(seat) else return :at_ease
  host.reaction(guest.side.opposite())
}

// The weight of the head on one of someone's shoulders.
fn Bench.load(self, seat: Int, side: Side) -> Weight? {
  guest = try @passenger(seat + side.step)
  if guest.is_resting() and guest.side == side.opposite() { guest.resting_weight() } else { none }
}

// Whether either of two neighbors has accepted the other's head.
pub fn Bench.is_joined(self, seat: Int, side: Side) -> Bool {
  person = @passenger(seat) else return false
  neighbor = @passenger(seat + side.step) else return false
  person.reaction(side) == :accepting or neighbor.reaction(side.opposite()) == :accepting
}

pub fn Bench.is_one_heap(self) -> Bool {
  claim if result {
    every person in @passengers { stage_of(person) == :sound_asleep }
  }

  claim if result {
    every seat in 1..@passengers.size { @is_joined(seat, :left) }
  }

  @ticks_settled == settling_ticks and @has_everyone_settled()
}

fn Bench.has_everyone_settled(self) -> Bool {
  claim result == (@ripples.is_empty() and every seat in 0..@passengers.size { @has_settled(seat) })

  for seat in 0..@passengers.size {
    if not @has_settled(seat) { return false }
  }

  @ripples.is_empty()
}

// Someone who leans away from the middle hasn't settled, since the next sway will roll them over.
fn Bench.has_settled(self, seat: Int) -> Bool {
  person = @passengers[seat] else return false
  person.stage() == :sound_asleep
    and person.is_resting()
    and @welcome(seat) == :accepting
    and inward(seat, @passengers.size) != person.side.opposite()
}

// This is 0 when everyone is wide awake, and 1 when everyone is sound asleep.
pub fn Bench.drowsiness(self) -> F64 {
  F64(@passengers.sum(person => person?.sleep.depth else 0)) / F64(@passengers.size * deepest)
}
