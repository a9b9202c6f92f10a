import ../rules/ticks

// Takes a value one tick closer to its target. The rate is roughly the inverse of the seconds that
// it takes to get most of the way there.
pub fn eased(value: F64, target: F64, rate: F64) -> F64 {
  value + (target - value) * rate * ticks.seconds
}

// A value that chases a target, and may overshoot it.
pub data Spring { value: F64 = 0.0, speed: F64 = 0.0 }

pub fn Spring.chase(edit self, target: F64, stiffness: F64, damping: F64) {
  @speed += (stiffness * (target - @value) - damping * @speed) * ticks.seconds
  @value += @speed * ticks.seconds
}
