// A spine that gravity pulls over and muscles hold up. Weak enough muscles let it buckle, until its
// ligaments or a neighbor stop it.
import ../rules/ticks
import ./easing { eased }
import ./skeleton { Build, Posture, Skeleton, bones, neck, skull }
import ./vector { Vector }

const gravity = 1400.0

// In radians a second.
const fastest_bend = 5.0

// How fast the hips can slide, for each unit of haste.
const slide_speed = 9.0

// How fast they can rise or drop, as a share of the whole way. It's slow enough that a shoulder
// presses into the cushion round a head, and so lifts it, before the hard limit stops the move.
const rise_speed = 2.4

const walking_speed = 220.0

// `range` is the bend at which a joint's ligaments take hold. `burden` is the mass that it holds up
// times that mass's height, and its muscles and ligaments are sized to match.
data Bone { mass: F64, inertia: F64, burden: F64, range: F64 }

const spine = [
  Bone { mass: 1.0, inertia: 80_000.0, burden: 470.0, range: 0.15 },
  Bone { mass: 1.0, inertia: 40_000.0, burden: 280.0, range: 0.17 },
  Bone { mass: 1.2, inertia: 16_000.0, burden: 140.0, range: 0.17 },
  Bone { mass: 0.1, inertia: 3000.0, burden: 36.0, range: 0.36 },
  Bone { mass: 1.0, inertia: 1400.0, burden: 20.0, range: 0.26 },
]

// What a mind asks of its body. `tone` runs from 0 to 1. `lean` bends the back and `tilt` the neck,
// as fractions of their range to the right. `haste` is how quickly the posture is taken up.
pub data Intent {
  tone: F64,
  lean: F64 = 0.0,
  tilt: F64 = 0.0,
  posture: Posture = Posture {},
  haste: F64 = 2.5,
}

pub const standing = Intent { tone: 1.0, posture: Posture { rise: 1.0 } }

pub data Push { bone: Int, at: Vector, force: Vector }

pub type Body {
  pub readonly build: Build,
  pub readonly tone: F64,
  pub readonly posture: Posture,
  pub readonly skeleton: Skeleton,
  lean: F64 = 0.0,
  tilt: F64 = 0.0,
  bends: [F64; 5],
  speeds: [F64; 5],
}

pub fn Body.new(build: Build) -> Body {
  claim never panics
  claim result.skeleton.is_upright(build) and identical(result.build, build)

  (bends, posture) = ([0.0; 5], Posture {})
  Body {
    build,
    tone: 1.0,
    posture,
    skeleton: Skeleton(build, bends, posture),
    bends,
    speeds: [0.0; 5],
  }
}

// Someone who's on their feet at `x`, and not yet at their seat.
pub fn standing_at(build: Build, x: F64) -> Body {
  posture = Posture { ..standing.posture, slide: x - build.seat_x }
  var body = Body(build)
  body.posture = posture
  body.skeleton = Skeleton(build, body.bends, posture)
  body
}

// Plays one tick in the aisle, where people brace themselves against most of the sway.
pub fn Body.walk_toward(edit self, x: F64, sway: F64) {
  stride = walking_speed * ticks.seconds
  @posture.slide += (x - @skeleton.hips().x).clamp(-stride, stride)
  posture = Posture { ..standing.posture, slide: @posture.slide }
  @move(Intent { ..standing, posture }, sway / 3.0, [])
}

pub fn Body.distance_to(self, x: F64) -> F64 { (x - @skeleton.hips().x).abs() }

// Plays one tick.
pub fn Body.move(edit self, intent: Intent, sway: F64, pushes: [Push]) {
  // Muscles let go slowly, but catch hold at once. That's what makes a head jerk upright.
  @tone = eased(@tone, intent.tone, if intent.tone > @tone { 25.0 } else { 1.2 })
  @lean = crept(@lean, intent.lean, @tone)
  @tilt = crept(@tilt, intent.tilt, @tone)

  for joint in 0..bones {
    torque = @muscle_torque(joint) + @outside_torque(joint, sway, pushes)
    drag = (4.5 + 4.5 * @tone) * @speeds[joint]
    speed = @speeds[joint] + (torque / spine[joint].inertia - drag) * ticks.seconds
    @speeds[joint] = speed.clamp(-fastest_bend, fastest_bend)
  }

  @bends = @bends_after(ticks.seconds)
  var change = (intent.posture - @posture) * intent.haste
  change.slide = change.slide.clamp(-slide_speed * intent.haste, slide_speed * intent.haste)

  // However sleepy someone is, they don't hang in the air over their seat.
  if change.rise != 0.0 {
    change.rise = (14.0 * (intent.posture.rise - @posture.rise)).clamp(-rise_speed, rise_speed)
  }

  @posture += change * ticks.seconds
  @skeleton = Skeleton(@build, @bends, @posture)
}

// A body sinks over slowly at first, and straightens up as quickly as its muscles allow.
fn crept(bend: F64, wanted: F64, tone: F64) -> F64 {
  is_straightening = wanted.abs() < bend.abs() or wanted * bend < 0.0
  if is_straightening { return eased(bend, wanted, 18.0 * tone) }
  furthest = (0.1 + 0.8 * bend.abs()) * ticks.seconds
  bend + (wanted - bend).clamp(-furthest, furthest)
}

// Stays put, because the move that would have led to `attempt` was blocked. The muscles go on
// changing, and some of the speed is kept, so that the forces on the body can still turn it round.
pub fn Body.hold_back(edit self, attempt: Body) {
  @tone = attempt.tone
  @lean = attempt.lean
  @tilt = attempt.tilt
  for joint in 0..bones { @speeds[joint] = attempt.speeds[joint] / 2.0 }
}

// Where the body will be if its joints keep their speed.
pub fn Body.skeleton_after(self, seconds: F64) -> Skeleton {
  Skeleton(@build, @bends_after(seconds), @posture)
}

fn Body.bends_after(self, seconds: F64) -> [F64; 5] {
  var bends = @bends
  for joint in 0..bones { bends[joint] += @speeds[joint] * seconds }
  bends
}

fn Body.muscle_torque(self, joint: Int) -> F64 {
  bone = spine[joint]
  stretch = @bends[joint] / bone.range
  wanted = if joint >= neck { @tilt } else { @lean }
  muscle = (0.9 + 9.0 * @tone) * (wanted - stretch)
  ligament = -(0.5 + 2.0 * @tone) * stretch * stretch * stretch
  (muscle + ligament) * bone.range * bone.burden * gravity
}

fn Body.outside_torque(self, joint: Int, sway: F64, pushes: [Push]) -> F64 {
  pivot = @skeleton.joints[joint]
  felt_gravity = Vector(sway, 1.0) * gravity
  var torque = 0.0
  for bone in joint..bones {
    mass = spine[bone].mass * (if bone == skull { @build.head_mass } else { 1.0 })
    torque += (@skeleton.joints[bone + 1] - pivot).cross(felt_gravity) * mass
  }

  for push in pushes {
    if push.bone >= joint { torque += (push.at - pivot).cross(push.force) }
  }

  torque
}
