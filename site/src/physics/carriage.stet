// The carriage follows whoever pulls it, and turns that into what its passengers feel.
import ../rules/ticks
import ./easing { Spring, eased }

// How far the carriage can be pulled from the middle.
pub const reach = 110.0

// These are levels of `agitation`.
pub const gentle_from = 60.0
pub const rough_from = 1500.0

// Agitation dips between one shove and the next, so a ride stays rough for this long.
const rough_ticks = 100

pub type Motion = still | gentle | rough

pub type Carriage {
  position: Spring = Spring {},
  straps: Spring = Spring {},
  acceleration: F64 = 0.0,
  rough_ticks_left: Int = 0,
  // The size of the acceleration, averaged over about the last second.
  pub readonly agitation: F64 = 0.0,
}

pub fn Carriage.new() -> Carriage { Carriage {} }

pub fn Carriage.offset(self) -> F64 { @position.value }

// How far anything that hangs from the ceiling has swung to the right, in radians.
pub fn Carriage.swing(self) -> F64 { @straps.value.tanh() }

// The push to the right that the passengers feel, as a fraction of their weight.
pub fn Carriage.sway(self) -> F64 { -1.7 * (@acceleration / 3200.0).tanh() }

pub fn Carriage.motion(self) -> Motion {
  if @rough_ticks_left > 0 { return :rough }
  if @agitation >= gentle_from { :gentle } else { :still }
}

// This is how a carriage arrives.
pub spec fn Carriage.is_at_rest(self) -> Bool {
  @position.value == 0.0 and @position.speed == 0.0 and @agitation == 0.0 and @rough_ticks_left == 0
}

pub spec fn Carriage.stays_rough_for(self, more_ticks: Int) -> Bool {
  @rough_ticks_left > more_ticks
}

// A rough spell outlasts any frame, so none can go by unseen.
pub spec fn Carriage.can_follow(self, before: Carriage) -> Bool {
  if before.motion() == :rough {
    return @rough_ticks_left >= min(before.rough_ticks_left - 1, rough_ticks)
  }

  @motion() != :rough or @stays_rough_for(ticks.most_per_frame)
}

// `pull` is where a hand would like the carriage to be. With none, it drifts back to the middle.
// The push of the brakes swings the straps, but is no part of the rocking.
pub fn Carriage.tick(edit self, pull: F64?, braking: F64 = 0.0) {
  claim @can_follow(old self)
  claim if pull is none and old @is_at_rest() { @is_at_rest() }

  speed_before = @position.speed
  match pull {
    some(wanted) => @position.chase(reach * (wanted / reach).tanh(), 70.0, 17.0)
    none => @position.chase(0.0, 7.0, 2.2)
  }

  @acceleration = (@position.speed - speed_before) / ticks.seconds
  @agitation = eased(@agitation, @acceleration.abs(), 1.1)
  @rough_ticks_left = if @agitation >= rough_from {
    rough_ticks
  } else {
    max(@rough_ticks_left - 1, 0)
  }

  @straps.chase(0.9 * (@sway() + braking), 30.0, 1.6)
}
