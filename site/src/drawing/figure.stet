// A passenger's flesh and clothes, hung on their skeleton.
import ../commuters { Look }
import ../physics/body { Body }
import ../physics/skeleton { Side, Skeleton, chest, neck, shoulder_radius }
import ../physics/vector { Vector }
import ./belongings { Held }
import ./colors
import ./face { Expression, Face }
import ./hair { BackHair, FrontHair }
import ./outfit { Trimmings }
import ./svg

// A thick line with an inked edge.
view Limb(path: Str, color: Literal, width: F64) {
  <path class="edge" d={path} stroke-width={width + 5.0}/>
  <path d={path} fill="none" stroke={color} stroke-width={width}/>
}

// Steps go by the distance walked, so the feet are together at the seat.
fn gait(body: Body) -> F64 { body.posture.slide / 20.0 }

// From -1, when the legs are crossed, to 1, when they're furthest apart.
pub fn stride(body: Body) -> F64 { gait(body).sin() * body.posture.rise }

// How far a foot is from where it stands. The one that's swinging forward is off the floor.
fn step(body: Body, side: Side) -> Vector {
  lift = max(gait(body).cos() * side.sign, 0.0) * min(gait(body).abs(), 1.0) * body.posture.rise
  Vector(24.0 * stride(body) * side.sign, -14.0 * lift)
}

// Knees fall open with sleep, and straighten as someone stands.
fn knee(body: Body, side: Side) -> Vector {
  body.skeleton.hips()
    + Vector(side.sign * (20.0 + 7.0 * body.posture.slump), 20.0 + 55.0 * body.posture.rise)
    + step(body, side) * 0.6
}

// A walker's shoes both point the way of their `heading`, which is -1 or 1.
pub view Legs(look: Look, body: Body, heading: F64? = none) {
  live cloth = colors.trousers[look.trousers]
  live hips = body.skeleton.hips()

  for side in Side.all {
    // Feet trail behind when the hips slide along the bench.
    trail = 0.22 * body.posture.slide * (1.0 - body.posture.rise)
    foot = Vector(@hips.x - trail + side.sign * 18.0, 84.0) + step(body, side)
    <Limb path={svg.line_through([foot, knee(body, side)])} color={@cloth} width={25.0}/>
    <path
      class="shoe"
      d="M -15 16 v -8 q 0 -11 15 -11 q 20 1 22 19 Z"
      transform="translate({svg.point(foot)}) scale({heading else side.sign} 1)"
    />
  }

  lap = [
    knee(body, :left),
    @hips - Vector(22.0, 0.0),
    @hips + Vector(22.0, 0.0),
    knee(body, :right),
  ]

  <Limb path={svg.line_through(lap)} color={@cloth} width={30.0}/>
}

pub view Torso(look: Look, frame: Skeleton) {
  live shape = torso_shape(frame)
  live coat = colors.coats[look.coat]

  <path class="edge" d={@shape} stroke-width={2.0 * shoulder_radius + 5.0}/>
  <path class="torso" d={@shape} fill={@coat} stroke={@coat} stroke-width={2.0 * shoulder_radius}/>
  <Limb path={svg.line_through(frame.joints[neck..])} color={colors.skins[look.skin]} width={19.0}/>
  <Trimmings look={look} frame={frame}/>
}

// This runs through the middle of each shoulder, and its stroke fills the shoulders out.
fn torso_shape(frame: Skeleton) -> Text {
  collar = frame.joints[neck] + Vector(0.0, 13.0).turned(frame.chest_angle)
  svg.line_through(flank(frame, :left) + flank(frame, :right).reversed() + [collar]) + " Z"
}

fn flank(frame: Skeleton, side: Side) -> List<Vector> {
  out = Vector(21.0 * side.sign, 0.0)
  [
    frame.shoulder(side),
    frame.joints[chest] + out.turned(frame.chest_angle),
    frame.joints[1] + out.turned(frame.chest_angle / 2.0),
    frame.hips() + out + Vector(0.0, -16.0),
  ]
}

// Hands are held up while their owner is awake, and sink into the lap with sleep.
pub fn hands_at(body: Body) -> Vector {
  body.skeleton.hips() + Vector(14.0 * body.skeleton.chest_angle, -40.0 + 30.0 * body.posture.slump)
}

pub view Arms(look: Look, body: Body) {
  for side in Side.all {
    frame = body.skeleton
    top = frame.shoulder(side) + Vector(8.0 * side.sign, 3.0).turned(frame.chest_angle)
    wrist = hands_at(body) + Vector(27.0 * side.sign, 0.0)
    elbow = frame.elbow(side)

    // The edge starts below the shoulder, so that the sleeve runs into the coat.
    <path class="edge sleeve" d={svg.line_through([top, elbow, wrist])} stroke-width="28"/>
    <path
      d={svg.line_through([top, elbow, wrist])}
      fill="none"
      stroke={colors.coats[look.coat]}
      stroke-width="23"
    />
  }
  <g transform={svg.placed(hands_at(body))}>
    <Held belonging={look.belonging} slump={body.posture.slump}/>
    for side in Side.all {
      <circle class="inked" cx={21.0 * side.sign} r="10.5" fill={colors.skins[look.skin]}/>
    }
  </g>
}

pub view Head(look: Look, body: Body, expression: Expression, gaze: F64) {
  live frame = body.skeleton

  // As a head tips forward, its face slides down and more of its hair shows.
  live dip = (7.0 * body.posture.droop).round_to(1)

  <g
    class="head"
    transform="{svg.placed(@frame.head(), angle: @frame.head_angle)} scale({(@frame.head_radius / 30.0).round_to(4)})"
  >
    <BackHair look={look} tilt={@frame.head_angle}/>
    for side in Side.all {
      <circle class="inked" cx={29.0 * side.sign} cy="3" r="5.5" fill={colors.skins[look.skin]}/>
    }
    <circle class="inked" r="30" fill={colors.skins[look.skin]}/>
    <g transform="translate(0 {@dip}) scale(1 {svg.number(1.0 - @dip / 50.0)})">
      <Face
        expression={expression}
        gaze={gaze}
        breath={body.posture.breath}
        has_glasses={look.has_glasses}
      />
    </g>
    <g transform="translate(0 -32) scale(1 {svg.number(1.0 + @dip / 35.0)}) translate(0 32)">
      <FrontHair look={look}/>
    </g>
  </g>
}
