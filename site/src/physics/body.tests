import ../rules/sleep { Stage }

const average = Build { seat_x: 0.0, back_length: 132.0, head_radius: 29.0, head_mass: 1.0 }

fn play(edit body: Body, intent: Intent, sway: F64, seconds: F64) {
  for _ in 0..(seconds / ticks.seconds).to_int_clamped() { body.move(intent, sway, []) }
}

// How far to the right the head ends up, long after a brief push that way.
fn head_after_nudge(stage: Stage) -> F64 {
  var body = Body(average)
  intent = Intent { tone: F64(stage.tone) / 100.0 }
  play(edit body, intent, 0.1, 4.0)
  play(edit body, intent, 0.0, 10.0)
  body.skeleton.head().x
}

test "someone awake rights themselves after a nudge, but a sound sleeper stays toppled" {
  expect head_after_nudge(:awake).abs() < 0.1
  expect head_after_nudge(:sound_asleep) > 30.0
}

test "the same sway bends a spine further at each stage of sleep" {
  var furthest = 0.0
  for stage in Stage.all {
    var body = Body(average)
    play(edit body, Intent { tone: F64(stage.tone) / 100.0 }, 0.2, 10.0)
    expect body.skeleton.head().x > furthest + 2.0
    furthest = body.skeleton.head().x
  }
}

test "a toppled sleeper who wakes is upright within half a second" {
  var body = Body(average)
  play(edit body, Intent { tone: 0.06, lean: 1.0, tilt: 1.0 }, 0.0, 8.0)
  expect body.skeleton.head().x > 70.0
  play(edit body, Intent { tone: 1.0 }, 0.0, 0.5)
  expect body.skeleton.head().x.abs() < 15.0
}
