// What each passenger senses of their own head, and how they react to their neighbors'.
part of bench

// A head that lies lightly on someone trembles in and out of touch, by less than this.
const tremble = 1.0

// Everyone senses before anyone acts, so the order of the seats makes no difference.
fn Bench.tick_minds(edit self) {
  claim if @carriage.motion() == :still { nobody_drops_off(old @passengers, @passengers) }
  claim if @carriage.motion() == :rough { are_all_awake(@passengers) }
  claim if old @is_one_heap() and @carriage.motion() != :rough {
    every seat in 0..@passengers.size { @has_settled(seat) }
  }

  claim all_keep_their_seats(old @passengers, @passengers)
  claim every seat in 0..@passengers.size { @rests_as_felt_on(old self, seat) }
  claim leaves_shoulders_alone(old @passengers, @passengers)
  claim all_keep_to_their_pace(old @passengers, @passengers, 1)
  claim all_follow_their_hushes(old @passengers, @passengers, @carriage.motion())
  claim every seat, person in @passengers {
    if old @passengers[seat] is some(was) and was.is_newly_woken_by_neighbor() {
      person is some(now) and now.is_roused()
    }
  }

  is_in_heap = @is_one_heap()
  senses = List.filled_by(@passengers.size, seat => @senses(seat, is_in_heap))
  for seat, edit occupant in @passengers {
    if edit occupant is some(person) { person.tick(senses[seat]) }
  }

  prove all_keep_their_seats(old @passengers, @passengers)
}

spec fn Bench.rests_as_felt_on(self, before: Bench, seat: Int) -> Bool {
  (some(was), some(now)) = (before.passengers[seat], @passengers[seat]) else return true
  is_touching = before.host(seat) is not none and before.crowd.is_head_touching(seat, was.side)
  rests_as_felt(was, now, is_touching, before.welcome(seat))
}

fn Bench.senses(self, seat: Int, is_in_heap: Bool) -> Senses {
  is_head_touching = @passengers[seat] is some(person)
    and @host(seat) is not none
    and @crowd.is_head_touching(seat, person.side)

  Senses {
    motion: @carriage.motion(),
    sway: @carriage.sway(),
    only_side: Side.all.first_where(side => @passengers.get(seat - side.step) is none),
    inward: inward(seat, @passengers.size),
    is_head_touching,
    // In the heap, a head belongs on its host. Until then it may be anywhere that it isn't
    // imposing.
    is_head_astray: if is_in_heap { not is_head_touching } else { @is_head_imposing(seat) },
    is_in_heap,
    welcome: @welcome(seat),
    host_breath_phase: @host(seat)?.breath_phase else 0.0,
  }
}

// A slack head can be pushed onto the neighbor that its owner leans away from, where it isn't
// weighed. A neighbor who's resting on its owner doesn't mind.
fn Bench.is_head_imposing(self, seat: Int) -> Bool {
  person = @passenger(seat) else return false
  behind = person.side.opposite()
  neighbor = @passenger(seat + behind.step) else return false
  person.is_slack()
    and person.resting_weight() > neighbor.patience()
    and @load(seat, behind) is none
    and @crowd.is_head_touching(seat, behind, leeway: tremble)
}

// This comes after everyone has sunk or turned, so that each reaction fits the figures on show.
fn Bench.judge_loads(edit self) {
  claim if old @has_everyone_settled() {
    every seat in 0..@passengers.size { @has_settled(seat) }
  }

  claim all_mind_their_manners(old @passengers, @passengers)
  claim all_who_lean_back_are_welcome(@passengers)
  claim all_keep_their_seats(old @passengers, @passengers)
  claim every seat, person in @passengers {
    if old @passengers[seat] is some(was) and person is some(now) { now.has_only_reacted(was) }
  }

  loads = List.filled_by(@passengers.size, seat => (@load(seat, :left), @load(seat, :right)))
  host_patience = List.filled_by(@passengers.size, seat => @host(seat)?.patience() else 0)
  for seat, edit occupant in @passengers {
    if edit occupant is some(person) {
      person.judge(loads[seat].0, loads[seat].1, host_patience[seat])
    }
  }

  prove every seat, person in @passengers {
    if old @passengers[seat] is some(was) and person is some(now) { now.has_only_reacted(was) }
  }

  // Reacting moves no head, so the loads that were judged are the ones on show.
  prove every seat in 0..@passengers.size {
    loads[seat].0 == bench_claims.weight_on(@passengers, seat, :left)
      and loads[seat].1 == bench_claims.weight_on(@passengers, seat, :right)
  }
}

// The neighbor that someone leans toward.
fn Bench.host(self, seat: Int) -> read Passenger? {
  guest = try @passenger(seat)
  @passenger(seat + guest.side.step)
}

fn Bench.welcome(self, seat: Int) -> Reaction {
  guest = @passenger(seat) else return :at_ease
  host = @host(seat) else return :at_ease
  host.reaction(guest.side.opposite())
}

// The weight of the head on one of someone's shoulders.
fn Bench.load(self, seat: Int, side: Side) -> Weight? {
  guest = try @passenger(seat + side.step)
  if guest.is_resting() and guest.side == side.opposite() { guest.resting_weight() } else { none }
}
