// What the page says about the bench.
import ./bench { Bench }
import ./journey { Journey, Score }
import ./passenger { Fright, Passenger }
import ./physics/skeleton { Side }
import ./rider { Rider }
import ./rules/manners { Reaction }
import ./rules/sleep { Stage }
import ./rules/timetable { Station, alighting_ticks }

pub fn kilograms(grams: Int) -> Text { "{(F64(grams) / 1000.0).to_fixed(1)} kg" }

// What to try next.
pub fn advice(bench: Bench) -> Str {
  if bench.is_one_heap() { return "One breathing heap. Now poke somebody." }
  is_all_asleep = bench.passengers.all(person => person?.stage() == :sound_asleep)
  match bench.carriage.motion() {
    :still => "Rock slowly, and see if they'll fall into one heap."
    :gentle if is_all_asleep => "All sound asleep. Keep rocking to roll them together."
    :gentle => "That's it. Keep rocking, and let their necks go."
    :rough => "Too rough! Nobody can sleep through that."
  }
}

pub fn journey_advice(journey: Journey) -> Text {
  (bench, timetable) = (journey.bench, journey.timetable)
  station = timetable.station.label
  if timetable.is_warning() {
    lead = if timetable.is_braking() { "Braking for {station}!" } else { "Brakes coming!" }
    return "{lead} Hold ←, or drag left to the mark and hold."
  }

  if timetable.is_halted {
    if timetable.has_ended() and timetable.elapsed >= alighting_ticks { return advice(bench) }
    return "A {timetable.halts[Int(timetable.station)].name} stop at {station}. {at_the_station(journey)}"
  }

  if bench.is_one_heap() {
    return "One breathing heap. Now bring it softly into {station}."
  }

  if bench.carriage.motion() == :still {
    "Rock slowly, so that they sleep through {station}."
  } else {
    advice(bench)
  }
}

fn at_the_station(journey: Journey) -> Str {
  if journey.timetable.has_ended() { return "It's the end of the line." }
  if journey.timetable.is_alighting() { "The doors are open." } else { "Newcomers are getting on." }
}

pub fn stop(rider: Rider) -> Text {
  if rider.has_missed { "Missed {rider.stop.label}" } else { "To {rider.stop.label}" }
}

pub fn carried_past(score: Score) -> Text {
  "Carried past their stop: {score.carried_past} of {score.out_of}"
}

pub fn soft_stops(score: Score) -> Text { "Soft stops: {score.soft_stops} of {Station.all.size}" }

// The most interesting thing that someone is doing.
pub fn activity(bench: Bench, seat: Int) -> Text {
  person = bench.passengers[seat] else return "Empty"
  if person.is_hushed() { return "Hushed" }
  if person.is_toppling() { return "Toppling into the gap" }
  if person.fright() is some(fright) { return startled_by(fright) }
  if person.is_startled() { return "Jerking upright" }

  // A shrug plays out after a head has gone, even if its owner has too.
  if person.bothered_side() is some(side) and bench.passenger(seat + side.step) is not none {
    return "{objection(person.reaction(side))} {neighbor(bench, seat, side)}"
  }

  if person.is_resting() { return "Resting on {neighbor(bench, seat, person.side)}" }
  if person.is_leaning_back() {
    return "Leaning back on {neighbor(bench, seat, person.side)}"
  }

  for side in Side.all {
    if person.reaction(side) == :accepting { return "Propping up {neighbor(bench, seat, side)}" }
  }

  if person.is_sheepish() { return "Keeping to their seat" }
  if person.is_slack() {
    "Sinking toward {neighbor(bench, seat, person.side)}"
  } else {
    idling(person.stage())
  }
}

fn neighbor(bench: Bench, seat: Int, side: Side) -> Text {
  occupant = bench.passengers.get(seat + side.step) else return "the wall"
  occupant?.commuter.name else "the gap"
}

table startled_by(fright: Fright) -> Str {
  :shrug    => "Shrugged off"
  :gap      => "Roused by a fall"
  :brakes   => "Jolted by the stop"
  :newcomer => "Making room"
  :neighbor => "Woken by a neighbor"
  :poke     => "Poked!"
  :jolt     => "Hanging on"
}

table objection(reaction: Reaction) -> Str {
  :edging_away => "Edging away from"
  :shrugging   => "Shrugging off"
  else         => "Stiffening under"
}

table idling(stage: Stage) -> Str {
  :awake  => "Staring into space"
  :drowsy => "Fighting it"
  else    => "Drooping"
}

// What someone says out loud. Going by the seat keeps neighbors from saying the same thing.
pub fn remark(person: Passenger, seat: Int) -> Text? {
  lines: [Str] = match person.fright() {
    some(:poke) => ["Oi!", "My stop?!", "I'm awake!"]
    some(:shrug) => ["Sorry!", "Oh! Pardon.", "So sorry."]
    some(:gap) => ["Whoops!", "Wah!", "Oh!"]
    some(:brakes) => ["Oof!", "Ow!", "Are we there?"]
    some(:newcomer) => ["All yours.", "Oh, sorry.", "Do sit."]
    some(:neighbor) => ["Wha…?", "Hm?!", "Mmf!"]
    some(:jolt) => ["Whoa!", "Steady on!", "Oof!"]
    none if person.is_startled() => return none
    none => match person.reaction(try person.bothered_side()) {
      :shrugging => ["Do you mind?", "Ahem!", "Excuse me!"]
      :edging_away => ["Um.", "Oh dear.", "Er…"]
      else => ["…"]
    }
  }

  lines[seat % lines.size]
}
