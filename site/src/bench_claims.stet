// The terms in which bench.stet states its claims about a row of passengers.
import ./passenger { Passenger }
import ./physics/skeleton { Side }
import ./rules/manners { Weight, is_well_mannered }
import ./rules/sleep { Stage }

pub spec fn is_no_deeper(now: [Passenger], before: [Passenger]) -> Bool {
  now.size == before.size
    and every seat in 0..now.size { now[seat].sleep.depth <= before[seat].sleep.depth }
}

// Anyone who's past nodding was at least as deep before.
pub spec fn nobody_drops_off(before: [Passenger], after: [Passenger]) -> Bool {
  after.size == before.size and every seat, person in after {
    Int(person.stage()) <= max(Int(before[seat].stage()), Int(Stage.nodding))
  }
}

pub spec fn are_all_awake(people: [Passenger]) -> Bool {
  every person in people { person.stage() == :awake }
}

pub spec fn all_reactions_suit(people: [Passenger]) -> Bool {
  every seat, host in people {
    every side: Side {
      host.shoulder(side).suits(weight_on(people, seat, side), host.patience())
    }
  }
}

// What the tickets say is on a shoulder: the weight of a neighbor who's resting on that seat.
spec fn weight_on(people: [Passenger], seat: Int, side: Side) -> Weight? {
  beside = if side == :left { seat - 1 } else { seat + 1 }
  if beside < 0 or beside >= people.size { return none }
  guest = people[beside]
  if guest.is_resting() and guest.side != side { guest.resting_weight() } else { none }
}

pub spec fn shrugs_dislodge_heads(before: [Passenger], after: [Passenger]) -> Bool {
  after.size == before.size and every seat, guest in before {
    host = seat + guest.side.step
    is_shrugged =
      0 <= host < before.size and before[host].reaction(guest.side.opposite()) == :shrugging
    if guest.is_resting() and is_shrugged { not after[seat].is_resting() } else { true }
  }
}

// Leaning back is the other way to put a head on someone. Nobody does it who's too heavy for that
// neighbor, or who's keeping to their seat after a shrug.
pub spec fn all_who_lean_back_are_welcome(people: [Passenger]) -> Bool {
  every seat, person in people {
    if person.is_leaning_back() {
      not person.is_sheepish() and is_bearable_for(person, people, seat + person.side.step)
    }
  }
}

spec fn is_bearable_for(guest: Passenger, people: [Passenger], seat: Int) -> Bool {
  0 <= seat < people.size and guest.resting_weight() <= people[seat].patience()
}

pub spec fn all_mind_their_manners(before: [Passenger], after: [Passenger]) -> Bool {
  after.size == before.size and every seat, host in after {
    every side: Side {
      is_well_mannered(
        before[seat].shoulder(side),
        host.shoulder(side),
        weight_on(after, seat, side),
        host.patience(),
      )
    }
  }
}

pub spec fn leaves_shoulders_alone(before: [Passenger], after: [Passenger]) -> Bool {
  after.size == before.size and every seat, person in after {
    person.shoulder(:left) == before[seat].shoulder(:left)
      and person.shoulder(:right) == before[seat].shoulder(:right)
  }
}
