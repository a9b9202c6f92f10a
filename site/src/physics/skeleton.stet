// The shape of a seated body. The origin is the middle of the bench, at the height of the hips.
import ../rules/clearance { Disc, Outline, per_unit }
import ./vector { Vector }

// Sides are those of the screen.
pub table Side | step: Int | sign: F64 {
  left         | -1        | -1.0
  right        | 1         | 1.0
}

pub fn Side.opposite(self) -> Side {
  if self == :left { :right } else { :left }
}

// A spine has three bones in the back, then the neck and the skull. Each turns on the joint at its
// base, and these are their numbers.
pub const bones = 5
pub const chest = 2
pub const neck = 3
pub const skull = 4

pub const shoulder_radius = 20.0
const shoulder_span = 38.0

// How far the hips are above the seat when someone is standing.
const standing_height = 72.0

pub type BackLength = F64 where 114.0 <= it <= 134.0

pub data Build {
  seat_x: F64 where -400.0 <= it <= 400.0,
  back_length: BackLength,
  head_radius: F64 where 28.0 <= it <= 34.0,
  head_mass: F64,
}

// All that a body does besides bending sideways. `slide` is a distance along the bench, and the
// rest run from 0 to 1.
pub data Posture {
  slide: F64 = 0.0,
  rise: F64 = 0.0,
  slump: F64 = 0.0,
  droop: F64 = 0.0,
  left_shrug: F64 = 0.0,
  right_shrug: F64 = 0.0,
  breath: F64 = 0.0,
}

pub Posture is vector

pub data Skeleton {
  // The base of each bone, and then the middle of the head.
  joints: [Vector; 6],
  chest_angle: F64,
  head_angle: F64,
  head_radius: F64,
  left_shoulder: Vector,
  right_shoulder: Vector,
}

// Each bend is the angle between a bone and the one below it.
pub fn Skeleton.new(build: Build, bends: [F64; 5], posture: Posture) -> Skeleton {
  var joints = [Vector(build.seat_x + posture.slide, 0.0 - standing_height * posture.rise); 6]
  var angle = 0.0
  for bone in 0..bones {
    angle += bends[bone]
    joints[bone + 1] = joints[bone] + Vector(0.0, -seen_length(bone, build, posture)).turned(angle)
  }

  chest_angle = bends[0] + bends[1] + bends[chest]
  left = shoulder_offset(:left, posture.left_shrug, posture.breath)
  right = shoulder_offset(:right, posture.right_shrug, posture.breath)
  Skeleton {
    joints,
    chest_angle,
    head_angle: angle,
    head_radius: build.head_radius,
    left_shoulder: joints[neck] + left.turned(chest_angle),
    right_shoulder: joints[neck] + right.turned(chest_angle),
  }
}

// The bench is seen from the front, so a bone that sags forward looks shorter.
fn seen_length(bone: Int, build: Build, posture: Posture) -> F64 {
  if bone == skull { return build.head_radius * (0.9 - 0.3 * posture.droop) }
  if bone == neck { return 17.0 - 12.0 * posture.droop }
  build.back_length / 3.0
    * (1.0 - 0.18 * posture.slump + (0.02 + 0.04 * posture.slump) * posture.breath)
}

fn shoulder_offset(side: Side, shrug: F64, breath: F64) -> Vector {
  Vector(side.sign * (shoulder_span + 1.5 * breath + 4.0 * shrug), 22.0 - 24.0 * shrug)
}

pub fn Skeleton.hips(self) -> Vector { @joints[0] }
pub fn Skeleton.head(self) -> Vector { @joints[bones] }

pub fn Skeleton.shoulder(self, side: Side) -> Vector {
  if side == :left { @left_shoulder } else { @right_shoulder }
}

pub fn Skeleton.elbow(self, side: Side) -> Vector {
  beside_hip = @hips() + Vector(side.sign * 50.0, -14.0)
  @shoulder(side).toward(beside_hip, 0.72)
}

// Whether the head is where the shoulders of someone who sat at `x` would be.
pub fn Skeleton.is_in_the_way_at(self, x: F64) -> Bool {
  (@head().x - x).abs() < shoulder_span + shoulder_radius + @head_radius
}

pub fn Skeleton.outline(self) -> Outline {
  claim is_disc_at(result.head, @head(), @head_radius)
  claim is_disc_at(result.left_shoulder, @left_shoulder, shoulder_radius)
  claim is_disc_at(result.right_shoulder, @right_shoulder, shoulder_radius)

  Outline {
    head: disc(@head(), @head_radius),
    left_shoulder: disc(@left_shoulder, shoulder_radius),
    right_shoulder: disc(@right_shoulder, shoulder_radius),
  }
}

fn disc(center: Vector, radius: F64) -> Disc {
  require center.x.abs() <= 9000.0 and center.y.abs() <= 9000.0 and 16.0 <= radius <= 39.0

  claim never panics
  claim is_disc_at(result, center, radius)

  Disc { x: hundredths(center.x), y: hundredths(center.y), radius: hundredths(radius) }
}

fn hundredths(length: F64) -> Int {
  require length.abs() <= 9000.0

  claim never panics
  claim is_rounded(result, length)

  (length * F64(per_unit)).round().to_int() else panic("a body has left the carriage")
}

spec fn is_disc_at(rounded: Disc, center: Vector, radius: F64) -> Bool {
  is_rounded(rounded.x, center.x)
    and is_rounded(rounded.y, center.y)
    and is_rounded(rounded.radius, radius)
}

spec fn is_rounded(count: Int, length: F64) -> Bool {
  count.abs() <= 1_000_000 and (F64(count) - length * 100.0).abs() <= 0.501
}

// The rest of this file shows that someone who sits upright keeps to their seat, even once their
// outline has been rounded.
pub spec fn Skeleton.is_upright(self, build: Build) -> Bool {
  28.0 <= @head_radius <= 34.0
    and is_on_board(@head())
    and (@head().x - build.seat_x).abs() <= 1.0
    and hangs_below(@left_shoulder, @head())
    and hangs_below(@right_shoulder, @head())
}

spec fn hangs_below(shoulder: Vector, head: Vector) -> Bool {
  is_on_board(shoulder) and (shoulder.x - head.x).abs() <= 44.0 and shoulder.y - head.y >= 61.0
}

spec fn is_on_board(point: Vector) -> Bool { point.x.abs() <= 1000.0 and point.y.abs() <= 1000.0 }

pub spec fn keeps_to_seat(outline: Outline, seat_x: F64) -> Bool {
  outline.is_upright() and (F64(outline.head.x) - 100.0 * seat_x).abs() <= 450.0
}

pub proof fn upright_keeps_to_seat(frame: Skeleton, build: Build) {
  require frame.is_upright(build)

  claim keeps_to_seat(frame.outline(), build.seat_x)

  head = frame.outline().head
  prove is_rounded(head.x, frame.head().x) and is_rounded(head.y, frame.head().y)
  prove F64(head.radius) <= 3500.0
  prove head.radius <= 3500
  shoulder_hangs_below(head, frame.head(), frame.outline().left_shoulder, frame.left_shoulder)
  shoulder_hangs_below(head, frame.head(), frame.outline().right_shoulder, frame.right_shoulder)
}

proof fn shoulder_hangs_below(head: Disc, head_at: Vector, shoulder: Disc, shoulder_at: Vector) {
  require is_on_board(head_at) and hangs_below(shoulder_at, head_at)
  require is_rounded(head.x, head_at.x) and is_rounded(shoulder.x, shoulder_at.x)
  require is_rounded(head.y, head_at.y) and is_rounded(shoulder.y, shoulder_at.y)

  claim (shoulder.x - head.x).abs() <= 4500 and shoulder.y - head.y >= 6000

  prove F64(shoulder.y) - F64(head.y) >= 6050.0
  prove (F64(shoulder.x) - F64(head.x)).abs() <= 4450.0
}
