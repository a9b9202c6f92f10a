// What the physics sees of a passenger: bones, muscles and the three solid parts.
import ../physics/body { Body }
import ../physics/skeleton { Side, Skeleton, neck, shoulder_radius, skull }
import ../physics/vector { Vector }
import ./svg

// Someone in the aisle is in front of the row, and so has no solid parts.
pub view XRay(body: Body, is_solid: Bool = true) {
  live frame = body.skeleton

  <g class="x-ray">
    if is_solid {
      <circle
        class="skull"
        cx={svg.number(@frame.head().x)}
        cy={svg.number(@frame.head().y)}
        r={svg.number(@frame.head_radius)}
      />
      for side in Side.all {
        at = @frame.shoulder(side)
        <circle class="shoulder" cx={svg.number(at.x)} cy={svg.number(at.y)} r={shoulder_radius}/>
      }
    }

    // Taut muscles are thick and red, and slack ones are thin and blue.
    <path
      class="muscles"
      d={muscles(@frame, :left) + muscles(@frame, :right)}
      stroke="hsl({(215.0 + 145.0 * body.tone).round()} 95% 68%)"
      stroke-width={svg.number(2.0 + 6.0 * body.tone)}
    />
    <path class="bones" d={svg.line_through(@frame.joints)}/>
    <path
      class="bones"
      d={svg.line_through([@frame.left_shoulder, @frame.joints[neck], @frame.right_shoulder])}
    />
    for joint in 0..=skull {
      at = @frame.joints[joint]
      <circle class="joint" cx={svg.number(at.x)} cy={svg.number(at.y)} r="5"/>
    }
  </g>
}

// One muscle runs beside the spine, and another from the collarbone to behind the ear.
fn muscles(frame: Skeleton, side: Side) -> Text {
  beside = Vector(13.0 * side.sign, 0.0)
  back = frame.joints[..=neck].map(joint => joint + beside.turned(frame.chest_angle))
  collarbone = frame.joints[neck].toward(frame.shoulder(side), 0.85)
  svg.line_through(back)
    + svg.line_through([collarbone, frame.head() + beside.turned(frame.head_angle)])
}
