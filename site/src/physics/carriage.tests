import math { tau }

// A carriage that a hand has swung from side to side for five seconds.
fn rocked(distance: F64, period: F64) -> Carriage {
  var carriage = Carriage()
  for tick in 0..5 * ticks.per_second {
    carriage.tick(distance * (tau * F64(tick) * ticks.seconds / period).sin())
  }

  carriage
}

expect rocked(0.0, 2.0).motion() == :still
expect rocked(30.0, 3.0).motion() == :gentle
expect rocked(200.0, 2.0).motion() == :gentle
expect rocked(150.0, 0.6).motion() == :rough

test "a pull to the right throws the passengers and the straps to the left" {
  var carriage = Carriage()
  for _ in 0..5 { carriage.tick(80.0) }
  expect carriage.offset() > 0.0 and carriage.sway() < 0.0 and carriage.swing() < 0.0
}

test "the carriage stays within reach, and settles in the middle once it's let go" {
  var carriage = Carriage()
  for _ in 0..300 {
    carriage.tick(1e9)
    expect carriage.offset() <= reach
  }

  for _ in 0..10 * ticks.per_second { carriage.tick(none) }
  expect carriage.offset().abs() < 0.1 and carriage.motion() == :still
}

test "a ride that's only just rough doesn't flicker back to gentle" {
  var carriage = Carriage()
  var has_dipped = false
  for tick in 0..1200 {
    carriage.tick(if tick / 50 % 2 == 0 { 70.0 } else { -70.0 })
    if tick < 600 { continue }
    expect carriage.motion() == :rough
    if carriage.agitation < rough_from { has_dipped = true }
  }

  expect has_dipped
}
