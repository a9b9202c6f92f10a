// The terms in which journey.stet states its claims. First come the rules for a whole tick or
// frame, and then the terms for those who have boarded.
import ./bench_claims { stage_of }
import ./journey { Journey }
import ./passenger { Passenger }
import ./rider { Rider }
import ./rules/ticks
import ./rules/timetable { Station, Timetable }

// These hold over any number of ticks. The hush comes back just when the train leaves a station.
pub spec fn keeps_journey_rules(before: Journey, after: Journey) -> Bool {
  (was, now) = (before.timetable, after.timetable)
  nobody_is_lost(before.riders, after.riders)
    and Int(now.station) >= Int(was.station)
    and now.hard_stops() >= was.hard_stops()
    and after.is_hush_used == (before.is_hush_used and now.station == was.station)
    and if are_misses_right(before.riders, was) { are_misses_right(after.riders, now) }
}

pub spec fn has_stopped_hard(before: Journey, after: Journey) -> Bool {
  after.timetable.hard_stops() > before.timetable.hard_stops()
}

// In one tick, no train leaves before its four seconds are up.
pub spec fn no_train_leaves_early(before: Timetable, after: Timetable) -> Bool {
  if after.station != before.station {
    before.is_calling() and before.elapsed + 1 >= 4 * ticks.per_second
  }
}

// In one tick, people get off only in the four seconds for alighting, if they're due and no
// deeper than nodding.
pub spec fn only_those_who_may_get_off_do(before: Journey, after: Journey) -> Bool {
  before.riders.size <= after.riders.size and every index, was in before.riders {
    if was.got_off_at is none and after.riders[index].got_off_at is some(at) {
      at == before.timetable.station
        and was_alighting(before, after)
        and is_due(was, at)
        and (has_stopped_hard(before, after) or is_light(before.bench.passengers[was.seat]))
    }
  }
}

// All such people do get off. Someone who's toppling may wait, but stays awake enough to go.
pub spec fn all_who_must_get_off_do(before: Journey, after: Journey) -> Bool {
  station = before.timetable.station
  before.riders.size <= after.riders.size
    and before.bench.passengers.size == after.bench.passengers.size
    and every index, was in before.riders {
      person = before.bench.passengers[was.seat]
      if was_alighting(before, after) and is_due(was, station) and is_light(person) {
        after.riders[index].got_off_at == station
          or (person?.is_toppling() == true
            and after.timetable.is_alighting()
            and is_light(after.bench.passengers[was.seat]))
      }
    }
}

spec fn was_alighting(before: Journey, after: Journey) -> Bool {
  before.timetable.is_alighting() or after.timetable.is_alighting()
}

// Each rider has one place, so nobody is both aboard and off. These say that the bench agrees:
// whoever counts as on it is in their seat, it has nobody else, and no seat is promised twice.
pub spec fn is_where_listed(rider: Rider, people: [Passenger?]) -> Bool {
  0 <= rider.seat < people.size
    and (rider.got_off_at is none) == (rider.place is :walking_on(_) | :sitting_down(_) | :seated)
    and if rider.is_on_bench() {
      people[rider.seat] is some(person) and identical(person.commuter, rider.commuter)
    }
}

pub spec fn is_listed(riders: [Rider], seat: Int) -> Bool {
  any index in 0..riders.size { riders[index].is_on_bench() and riders[index].seat == seat }
}

pub spec fn share_a_seat(a: Rider, b: Rider) -> Bool {
  a.got_off_at is none and b.got_off_at is none and a.seat == b.seat
}

pub spec fn is_same_rider(was: Rider, now: Rider) -> Bool {
  identical(was.commuter, now.commuter) and was.seat == now.seat and was.stop == now.stop
}

// Nobody drops off the list, and nobody who has got off comes back.
pub spec fn nobody_is_lost(before: [Rider], after: [Rider]) -> Bool {
  before.size <= after.size and every index, was in before {
    is_same_rider(was, after[index])
      and (was.got_off_at is none or after[index].got_off_at == was.got_off_at)
  }
}

// Nobody has come, got off or missed a stop, though they may have walked or sat down.
pub spec fn have_only_walked(before: [Rider], after: [Rider]) -> Bool {
  after.size == before.size and every index, was in before {
    identical(after[index], Rider { ..was, place: after[index].place })
  }
}

spec fn is_light(person: Passenger?) -> Bool { stage_of(person) is :awake | :drowsy | :nodding }

pub spec fn are_all_light(people: [Passenger?]) -> Bool {
  every person in people { is_light(person) }
}

pub spec fn is_due(rider: Rider, station: Station) -> Bool {
  rider.is_on_bench() and station != :terminus and Int(rider.stop) <= Int(station)
}

// Someone who's due has been caught no deeper than nodding, in the four seconds for alighting.
pub spec fn is_bound_to_leave(rider: Rider, people: [Passenger?], timetable: Timetable) -> Bool {
  timetable.is_alighting() and is_due(rider, timetable.station) and is_light(people[rider.seat])
}

// A station's four seconds for alighting are over.
pub spec fn is_past(timetable: Timetable, station: Station) -> Bool {
  Int(station) < Int(timetable.station)
    or (station == timetable.station and timetable.is_boarding())
}

// Someone has missed their stop just if it's past, and they didn't get off there.
pub spec fn are_misses_right(riders: [Rider], timetable: Timetable) -> Bool {
  every rider in riders {
    rider.has_missed == (is_past(timetable, rider.stop) and rider.got_off_at != rider.stop)
  }
}

// A newcomer's name is new, and so is their coat, unless its other wearer left at an earlier
// station.
pub spec fn can_be_told_from(newcomer: Rider, other: Rider, station: Station) -> Bool {
  is_in_sight = other.got_off_at is none or other.got_off_at == station
  newcomer.commuter.name != other.commuter.name
    and not (is_in_sight and newcomer.commuter.look.coat == other.commuter.look.coat)
}
