// The terms in which the bench states its claims. First come the rules for a whole tick or frame,
// which a journey keeps too, and then the terms for a row of seats, some of which may be empty.
import ./bench { Bench }
import ./passenger { Passenger, follows_hush }
import ./physics/carriage { Motion }
import ./physics/skeleton { Side }
import ./rules/clearance { nothing_passes_through }
import ./rules/manners { Weight, is_well_mannered }
import ./rules/sleep { Stage, fastest_pace, hushed_pace }

pub spec fn keeps_tick_rules(before: Bench, after: Bench, pull: F64?) -> Bool {
  all_keep_to_their_pace(before.passengers, after.passengers, 1)
    and nobody_is_newly_hushed(before.passengers, after.passengers)
    and nothing_passes_through(before.crowd.outlines(), after.crowd.outlines())
    and after.carriage.can_follow(before.carriage)
    and stays_still_if_left_alone(before, after, pull)
    and is_fit_to_show(after)
}

// These hold from one picture to the next.
pub spec fn keeps_frame_rules(before: Bench, after: Bench, pull: F64?, frame: Int) -> Bool {
  nobody_skips_a_stage(before.passengers, after.passengers)
    and nobody_is_newly_hushed(before.passengers, after.passengers)
    and stays_still_if_left_alone(before, after, pull)
    and (frame == 0 or is_fit_to_show(after))
}

// A carriage that has never been pulled stays at rest, and nobody in it sinks past nodding.
spec fn stays_still_if_left_alone(before: Bench, after: Bench, pull: F64?) -> Bool {
  if pull is none and before.carriage.is_at_rest() {
    after.carriage.is_at_rest() and nobody_drops_off(before.passengers, after.passengers)
  }
}

// Every reaction suits the figures on show, and while the gauge shows rough, everyone's awake.
spec fn is_fit_to_show(bench: Bench) -> Bool {
  all_reactions_suit(bench.passengers)
    and all_who_lean_back_are_welcome(bench.passengers)
    and if bench.carriage.motion() == :rough { are_all_awake(bench.passengers) }
}

// No rocking breaks up a heap, unless the gauge shows it as rough.
pub spec fn heap_outlasts_a_tick(before: Bench, after: Bench) -> Bool {
  if before.is_one_heap() and after.carriage.motion() != :rough { after.is_one_heap() }
}

// A rough spell outlasts the ticks that are left of a frame, so one that broke the heap still shows
// at its end.
pub spec fn heap_outlasts_a_frame(before: Bench, after: Bench, ticks_left: Int) -> Bool {
  if before.is_one_heap() and before.carriage.motion() != :rough {
    if after.carriage.motion() == :rough {
      after.carriage.stays_rough_for(ticks_left)
    } else {
      after.is_one_heap()
    }
  }
}

// An empty seat counts as wide awake, so whoever takes it has to start from there.
pub spec fn depth_of(person: Passenger?) -> Int { person?.sleep.depth else 0 }
pub spec fn stage_of(person: Passenger?) -> Stage { person?.stage() else Stage.awake }

pub spec fn is_hushed(person: Passenger?) -> Bool {
  person is some(sleeper) and sleeper.is_hushed()
}

pub spec fn is_resting(person: Passenger?) -> Bool { person is some(guest) and guest.is_resting() }

pub spec fn is_taken(people: [Passenger?], seat: Int) -> Bool {
  0 <= seat < people.size and people[seat] is not none
}

pub spec fn is_resting_on(people: [Passenger?], seat: Int, host: Int) -> Bool {
  people[seat] is some(guest) and guest.is_resting() and seat + guest.side.step == host
}

// Nobody rests on an empty seat, or on the wall.
pub spec fn all_rest_on_someone(people: [Passenger?]) -> Bool {
  every seat, person in people {
    if person is some(guest) and guest.is_resting() { is_taken(people, seat + guest.side.step) }
  }
}

pub spec fn is_same_person(before: Passenger?, after: Passenger?) -> Bool {
  match (before, after) {
    (some(was), some(now)) => identical(was.commuter, now.commuter)
    (none, none) => true
    else => false
  }
}

pub spec fn all_keep_their_seats(before: [Passenger?], after: [Passenger?]) -> Bool {
  after.size == before.size and every seat, person in after { is_same_person(before[seat], person) }
}

pub spec fn is_no_deeper(now: [Passenger?], before: [Passenger?]) -> Bool {
  now.size == before.size
    and every seat in 0..now.size { depth_of(now[seat]) <= depth_of(before[seat]) }
}

pub spec fn nobody_is_newly_hushed(before: [Passenger?], after: [Passenger?]) -> Bool {
  after.size == before.size
    and every seat, person in after { not is_hushed(person) or is_hushed(before[seat]) }
}

// No hush starts, and whoever is hushed is either left alone or roused, if they keep their seat.
pub spec fn only_rousing_ends_a_hush(before: [Passenger?], after: [Passenger?]) -> Bool {
  after.size == before.size and every seat, person in after {
    if is_hushed(person) {
      identical(person, before[seat])
    } else if is_hushed(before[seat]) and person is some(now) {
      now.is_roused()
    } else {
      true
    }
  }
}

pub spec fn all_follow_their_hushes(
  before: [Passenger?],
  after: [Passenger?],
  motion: Motion,
) -> Bool {
  after.size == before.size and every seat, person in after {
    if before[seat] is some(was) and person is some(now) { follows_hush(was, now, motion) }
  }
}

// Over this many ticks, only someone who's hushed sinks faster than rocking can take them.
pub spec fn all_keep_to_their_pace(before: [Passenger?], after: [Passenger?], ticks: Int) -> Bool {
  after.size == before.size and every seat, person in after {
    depth_of(person) <= depth_of(before[seat]) + ticks * top_pace(before[seat])
  }
}

spec fn top_pace(person: Passenger?) -> Int {
  if is_hushed(person) { hushed_pace } else { fastest_pace }
}

spec fn nobody_skips_a_stage(before: [Passenger?], after: [Passenger?]) -> Bool {
  after.size == before.size
    and every seat, person in after { Int(stage_of(person)) <= Int(stage_of(before[seat])) + 1 }
}

// Anyone who's past nodding was at least as deep before.
pub spec fn nobody_drops_off(before: [Passenger?], after: [Passenger?]) -> Bool {
  after.size == before.size and every seat, person in after {
    Int(stage_of(person)) <= max(Int(stage_of(before[seat])), Int(Stage.nodding))
  }
}

pub spec fn are_all_awake(people: [Passenger?]) -> Bool {
  every person in people { stage_of(person) == :awake }
}

pub spec fn all_reactions_suit(people: [Passenger?]) -> Bool {
  every seat, person in people {
    every side: Side {
      if person is some(host) {
        host.shoulder(side).suits(weight_on(people, seat, side), host.patience())
      }
    }
  }
}

// What the tickets say is on a shoulder: the weight of a neighbor who's resting on that seat.
pub spec fn weight_on(people: [Passenger?], seat: Int, side: Side) -> Weight? {
  beside = if side == :left { seat - 1 } else { seat + 1 }
  if beside < 0 or beside >= people.size { return none }
  guest = try people[beside]
  if guest.is_resting() and guest.side != side { guest.resting_weight() } else { none }
}

pub spec fn shrugs_dislodge_heads(before: [Passenger?], after: [Passenger?]) -> Bool {
  after.size == before.size and every seat, person in before {
    if person is some(guest)
        and guest.is_resting()
        and is_shrugged(guest, before, seat + guest.side.step) {
      not is_resting(after[seat])
    }
  }
}

spec fn is_shrugged(guest: Passenger, people: [Passenger?], seat: Int) -> Bool {
  0 <= seat < people.size
    and people[seat] is some(host)
    and host.reaction(guest.side.opposite()) == :shrugging
}

// Leaning back is the other way to put a head on someone. Nobody does it who's too heavy for that
// neighbor, or who's keeping to their seat after a shrug.
pub spec fn all_who_lean_back_are_welcome(people: [Passenger?]) -> Bool {
  every seat, person in people {
    if person is some(guest) and guest.is_leaning_back() {
      not guest.is_sheepish() and is_bearable_for(guest, people, seat + guest.side.step)
    }
  }
}

spec fn is_bearable_for(guest: Passenger, people: [Passenger?], seat: Int) -> Bool {
  0 <= seat < people.size
    and people[seat] is some(host)
    and guest.resting_weight() <= host.patience()
}

pub spec fn all_mind_their_manners(before: [Passenger?], after: [Passenger?]) -> Bool {
  after.size == before.size and every seat, person in after {
    every side: Side {
      if before[seat] is some(was) and person is some(host) {
        is_well_mannered(
          was.shoulder(side),
          host.shoulder(side),
          weight_on(after, seat, side),
          host.patience(),
        )
      }
    }
  }
}

pub spec fn leaves_shoulders_alone(before: [Passenger?], after: [Passenger?]) -> Bool {
  after.size == before.size and every seat, person in after {
    if before[seat] is some(was) and person is some(now) {
      now.shoulder(:left) == was.shoulder(:left) and now.shoulder(:right) == was.shoulder(:right)
    }
  }
}
