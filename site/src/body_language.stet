// Turns a passenger's state of mind into what their muscles try to do.
import ./passenger { Passenger }
import ./physics/body { Intent }
import ./physics/skeleton { Posture, Side }

// How much closer than their seats a sound sleeper creeps to their neighbor.
const snuggle = 12.0

// `host_slide` is how far along the bench that neighbor has already crept.
pub fn intent_of(person: Passenger, host_slide: F64) -> Intent {
  // A shrug is full and sudden, whatever the other shoulder is doing. The back is behind it too,
  // unless they're falling.
  claim every side: Side {
    if person.reaction(side) == :shrugging and person.stage() != :sound_asleep {
      throws_off(result, side) and (result.tone == 1.0 or person.is_toppling())
    }
  }

  var intent = if person.is_toppling() {
    falling_intent(person)
  } else {
    seated_intent(person, host_slide)
  }

  intent.posture.breath = (1.0 + person.breath_phase.sin()) / 2.0
  intent
}

spec fn throws_off(intent: Intent, side: Side) -> Bool {
  lift = if side == :left { intent.posture.left_shrug } else { intent.posture.right_shrug }
  lift == 1.0 and intent.haste >= 16.0
}

const bolt_upright = Intent {
  tone: 1.0,
  posture: Posture { left_shrug: 0.25, right_shrug: 0.25 },
  haste: 16.0,
}

// This is a fall to the right. Taut muscles would pin down whoever is standing up.
const limp = Intent {
  tone: 0.06,
  lean: 3.8,
  tilt: 3.0,
  posture: Posture { slump: 1.0, droop: 0.6 },
}

// This is enough tone to keep a spine from toppling, even with a sound sleeper lying against it.
const chin_on_chest = Intent { tone: 0.6, posture: Posture { slump: 0.8, droop: 0.95 } }

// This is enough to lean into other sleepers and the brakes together.
const straining_tone = 0.4

// A reaction still shows in their posture, but nothing takes their spine out of the fall.
fn falling_intent(person: Passenger) -> Intent {
  var reacting = limp
  show_reactions(edit reacting, person)
  Intent {
    ..reacting,
    tone: limp.tone,
    lean: limp.lean * person.side.sign,
    tilt: limp.tilt * person.side.sign,
  }
}

fn seated_intent(person: Passenger, host_slide: F64) -> Intent {
  var intent = if person.is_startled() { bolt_upright } else { sleepy_intent(person) }

  // A sound sleeper doesn't notice a head at all.
  if person.stage() != :sound_asleep {
    show_reactions(edit intent, person)
  } else if person.is_slack() {
    intent.posture.slide = (max(host_slide * person.side.sign, 0.0) + snuggle) * person.side.sign
  }

  intent
}

fn sleepy_intent(person: Passenger) -> Intent {
  sag = person.nod * person.nod
  (lean, tilt, slump, droop) = match person.stage() {
    :awake => (0.0, 0.0, 0.0, 0.1)
    :drowsy => (0.03, 0.15, 0.25, 0.3)
    :nodding => (0.15 * sag, 0.7 * sag, 0.3 + 0.5 * sag, 0.3 + 0.9 * sag)
    _ if person.is_sheepish() => return chin_on_chest
    :dozing => (1.2, 1.0, 0.7, 0.55)
    :sound_asleep => (3.4, 4.5, 1.0, 0.6)
  }

  Intent {
    tone: if person.is_straining { straining_tone } else { F64(person.stage().tone) / 100.0 },
    lean: lean * person.side.sign,
    tilt: tilt * person.side.sign,
    posture: Posture { slump, droop },
  }
}

// Each shoulder shrugs for itself, but the spine can answer only one head.
fn show_reactions(edit intent: Intent, person: Passenger) {
  if person.reaction(:left) == :shrugging { intent.posture.left_shrug = 1.0 }
  if person.reaction(:right) == :shrugging { intent.posture.right_shrug = 1.0 }

  side = person.bothered_side() else person.side
  match person.reaction(side) {
    :at_ease => return
    :accepting => if person.is_leaning_back() {
      intent.lean = 0.25 * side.sign
      intent.tilt = 1.2 * side.sign
    }
    :stiffening => recoil(edit intent, side, 0.0)
    :edging_away => {
      recoil(edit intent, side, 0.2)
      intent.posture.slide = -14.0 * side.sign
    }
    :shrugging => {
      recoil(edit intent, side, -0.25)
      intent.haste = 16.0
    }
  }
}

// Sits up straight, with the head held away from one side.
fn recoil(edit intent: Intent, from: Side, lean: F64) {
  intent.tone = 1.0
  intent.lean = -lean * from.sign
  intent.tilt = -0.3 * from.sign
  intent.posture.slump = 0.1
  intent.posture.droop = 0.0
  intent.haste = 4.0
}
