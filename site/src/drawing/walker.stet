// Someone who's on their feet. They're in front of the bench, and a tap on them pokes nobody.
import ../floor_plan { half_width }
import ../physics/body { Body }
import ../physics/vector { Vector }
import ../rider { Rider, platform_walk, way_out }
import ./bubbles { Remark }
import ./face { Expression }
import ./figure { Arms, Head, Legs, Torso, stride }
import ./svg

// They come a step nearer as they leave their seat. While they stand up they're solid, and so are
// drawn just where they are.
fn nearness(rider: Rider, body: Body) -> F64 {
  if rider.place is :standing_up(_) { 0.0 } else { min(body.posture.slide.abs() / 90.0, 1.0) }
}

// What's in this bobs along with them, and fades away along the platform.
pub view OnFoot(rider: Rider, body: Body, seats: Int, children: view()) {
  beyond_door = body.skeleton.hips().x.abs() - half_width(seats)
  drop = nearness(rider, body) * (14.0 + 5.0 * stride(body).abs())

  <g
    opacity={svg.number((1.0 - beyond_door / platform_walk).clamp(0.0, 1.0))}
    transform="translate(0 {svg.number(drop)})"
  >
    children()
  </g>
}

pub view Walker(rider: Rider, body: Body, seats: Int) {
  live look = rider.commuter.look
  live x = svg.number(body.skeleton.hips().x)
  live near = svg.number(nearness(rider, body))
  live is_leaving = rider.got_off_at is not none
  live is_startled = @is_leaving and @near < 1.0
  live heading = way_out(rider.seat, seats) * (if @is_leaving { 1.0 } else { -1.0 })

  <OnFoot rider={rider} body={body} seats={seats}>
    <g class="walker">
      <ellipse class="shadow" cx={@x} cy="100" rx="52" ry="7" opacity={@near}/>
      <Torso look={@look} frame={body.skeleton}/>
      <Legs look={@look} body={body} heading={if @near > 0.3 { some(@heading) } else { none }}/>
      <Arms look={@look} body={body}/>
      <Head
        look={@look}
        body={body}
        expression={if @is_startled { Expression.startled } else { Expression.blank }}
        gaze={@heading}
      />
      if @is_startled {
        <g transform={svg.placed(Vector(@x, -325.0))}>
          <Remark text={if rider.has_missed { "Too far!" } else { "My stop!" }}/>
        </g>
      }
    </g>
  </OnFoot>
}
