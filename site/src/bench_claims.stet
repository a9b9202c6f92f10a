// The terms in which bench.stet states its claims about a row of seats, some of which may be empty.
import ./passenger { Passenger, follows_hush }
import ./physics/carriage { Motion }
import ./physics/skeleton { Side }
import ./rules/manners { Weight, is_well_mannered }
import ./rules/sleep { Stage, fastest_pace, hushed_pace }

// An empty seat counts as wide awake, so whoever takes it has to start from there.
pub spec fn depth_of(person: Passenger?) -> Int { person?.sleep.depth else 0 }
pub spec fn stage_of(person: Passenger?) -> Stage { person?.stage() else Stage.awake }

pub spec fn is_hushed(person: Passenger?) -> Bool {
  person is some(sleeper) and sleeper.is_hushed()
}

// The most that someone can sink in a tick.
pub spec fn top_pace(person: Passenger?) -> Int {
  if is_hushed(person) { hushed_pace } else { fastest_pace }
}

pub spec fn is_resting(person: Passenger?) -> Bool { person is some(guest) and guest.is_resting() }

pub spec fn is_taken(people: [Passenger?], seat: Int) -> Bool {
  0 <= seat < people.size and people[seat] is not none
}

pub spec fn is_resting_on(people: [Passenger?], seat: Int, host: Int) -> Bool {
  people[seat] is some(guest) and guest.is_resting() and seat + guest.side.step == host
}

// Nobody rests on an empty seat, or on the wall.
pub spec fn all_rest_on_someone(people: [Passenger?]) -> Bool {
  every seat, person in people {
    if person is some(guest) and guest.is_resting() { is_taken(people, seat + guest.side.step) }
  }
}

pub spec fn is_same_person(before: Passenger?, after: Passenger?) -> Bool {
  match (before, after) {
    (some(was), some(now)) => identical(was.commuter, now.commuter)
    (none, none) => true
    else => false
  }
}

pub spec fn all_keep_their_seats(before: [Passenger?], after: [Passenger?]) -> Bool {
  after.size == before.size and every seat, person in after { is_same_person(before[seat], person) }
}

pub spec fn is_no_deeper(now: [Passenger?], before: [Passenger?]) -> Bool {
  now.size == before.size
    and every seat in 0..now.size { depth_of(now[seat]) <= depth_of(before[seat]) }
}

pub spec fn nobody_is_newly_hushed(before: [Passenger?], after: [Passenger?]) -> Bool {
  after.size == before.size
    and every seat, person in after { not is_hushed(person) or is_hushed(before[seat]) }
}

// No hush starts, and whoever is hushed is either left alone or roused, if they keep their seat.
pub spec fn only_rousing_ends_a_hush(before: [Passenger?], after: [Passenger?]) -> Bool {
  after.size == before.size and every seat, person in after {
    if is_hushed(person) {
      identical(person, before[seat])
    } else if is_hushed(before[seat]) and person is some(now) {
      now.is_roused()
    } else {
      true
    }
  }
}

pub spec fn all_follow_their_hushes(
  before: [Passenger?],
  after: [Passenger?],
  motion: Motion,
) -> Bool {
  after.size == before.size and every seat, person in after {
    if before[seat] is some(was) and person is some(now) { follows_hush(was, now, motion) }
  }
}

// Anyone who's past nodding was at least as deep before.
pub spec fn nobody_drops_off(before: [Passenger?], after: [Passenger?]) -> Bool {
  after.size == before.size and every seat, person in after {
    Int(stage_of(person)) <= max(Int(stage_of(before[seat])), Int(Stage.nodding))
  }
}

pub spec fn are_all_awake(people: [Passenger?]) -> Bool {
  every person in people { stage_of(person) == :awake }
}

pub spec fn all_reactions_suit(people: [Passenger?]) -> Bool {
  every seat, person in people {
    every side: Side {
      if person is some(host) {
        host.shoulder(side).suits(weight_on(people, seat, side), host.patience())
      }
    }
  }
}

// What the tickets say is on a shoulder: the weight of a neighbor who's resting on that seat.
pub spec fn weight_on(people: [Passenger?], seat: Int, side: Side) -> Weight? {
  beside = if side == :left { seat - 1 } else { seat + 1 }
  if beside < 0 or beside >= people.size { return none }
  guest = try people[beside]
  if guest.is_resting() and guest.side != side { guest.resting_weight() } else { none }
}

pub spec fn shrugs_dislodge_heads(before: [Passenger?], after: [Passenger?]) -> Bool {
  after.size == before.size and every seat, person in before {
    if person is some(guest)
        and guest.is_resting()
        and is_shrugged(guest, before, seat + guest.side.step) {
      not is_resting(after[seat])
    }
  }
}

spec fn is_shrugged(guest: Passenger, people: [Passenger?], seat: Int) -> Bool {
  0 <= seat < people.size
    and people[seat] is some(host)
    and host.reaction(guest.side.opposite()) == :shrugging
}

// Leaning back is the other way to put a head on someone. Nobody does it who's too heavy for that
// neighbor, or who's keeping to their seat after a shrug.
pub spec fn all_who_lean_back_are_welcome(people: [Passenger?]) -> Bool {
  every seat, person in people {
    if person is some(guest) and guest.is_leaning_back() {
      not guest.is_sheepish() and is_bearable_for(guest, people, seat + guest.side.step)
    }
  }
}

spec fn is_bearable_for(guest: Passenger, people: [Passenger?], seat: Int) -> Bool {
  0 <= seat < people.size
    and people[seat] is some(host)
    and guest.resting_weight() <= host.patience()
}

pub spec fn all_mind_their_manners(before: [Passenger?], after: [Passenger?]) -> Bool {
  after.size == before.size and every seat, person in after {
    every side: Side {
      if before[seat] is some(was) and person is some(host) {
        is_well_mannered(
          was.shoulder(side),
          host.shoulder(side),
          weight_on(after, seat, side),
          host.patience(),
        )
      }
    }
  }
}

pub spec fn leaves_shoulders_alone(before: [Passenger?], after: [Passenger?]) -> Bool {
  after.size == before.size and every seat, person in after {
    if before[seat] is some(was) and person is some(now) {
      now.shoulder(:left) == was.shoulder(:left) and now.shoulder(:right) == was.shoulder(:right)
    }
  }
}
