// A ticket for each passenger, which says how they are and has buttons to poke and hush them.
import ./button { Button }
import ./drawing/colors
import ./passenger { Passenger }
import ./ride
import ./rider { Rider }
import ./rules/sleep { Stage }
import ./words

pub view Roster() {
  <ul class="roster" aria-label="The passengers, from left to right">
    for seat, occupant in ride.current.passengers key seat {
      activity = words.activity(ride.current, seat)
      match occupant {
        some(person) => <Ticket
          person={person}
          activity={activity}
          rider={ride.journey?.rider_in(seat)}
          can_hush={ride.can_hush(seat)}
          on.poke={ride.poke(seat)}
          on.hush={ride.hush(seat)}
        />
        none => <li class="ticket vacant">{activity}</li>
      }
    }
  </ul>
}

view Ticket(person: Passenger, activity: Str, rider: Rider?, can_hush: Bool, on.poke, on.hush) {
  live stage = person.stage()

  <li class="ticket" style.--coat={colors.coats[person.commuter.look.coat]}>
    <div class="heading">
      <h2>{person.commuter.name}</h2>
      <Button class="small" aria-label="Poke {person.commuter.name}" on.press={on.poke()}>
        "Poke"
      </Button>
      <Button
        class="small"
        aria-label="Hush {person.commuter.name}"
        disabled={not can_hush}
        on.press={on.hush()}
      >
        "Hush"
      </Button>
    </div>
    if rider is some(bound) {
      <p
        class="stop"
        class.missed={bound.has_missed}
        class.due={ride.journey?.timetable.station == bound.stop}
      >
        {words.stop(bound)}
      </p>
    }
    <p class="stage">
      {@stage.label}
      <span class="pips">
        for pip in Stage.all { <span class.reached={@stage.is_at_least(pip)}></span> }
      </span>
    </p>
    <p class="activity">{activity}</p>
    <dl>
      <dt>"Leans with"</dt>
      <dd class="weight">{words.kilograms(person.resting_weight())}</dd>
      <dt>"Patience for"</dt>
      <dd class="patience">{words.kilograms(person.patience())}</dd>
    </dl>
  </li>
}
