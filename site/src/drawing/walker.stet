// Someone who's on their feet. They're in front of the bench, and a tap on them pokes nobody.
import ../physics/body { Body }
import ../physics/vector { Vector }
import ../rider { Rider, door_distance, platform_walk, way_out }
import ./bubbles { Remark }
import ./face { Expression }
import ./figure { Arms, Head, Legs, Torso, stride }
import ./svg

pub view Walker(rider: Rider, body: Body, seats: Int) {
  live look = rider.commuter.look
  live x = body.skeleton.hips().x
  live is_leaving = rider.got_off_at is not none
  live is_at_seat = body.posture.slide.abs() < 90.0

  // They come a step nearer as they leave their seat, and fade away along the platform.
  live nearness = min(body.posture.slide.abs() / 90.0, 1.0) * body.posture.rise
  live opacity = (1.0 - (@x.abs() - door_distance(seats)) / platform_walk).clamp(0.0, 1.0)

  heading = way_out(rider.seat, seats) * (if @is_leaving { 1.0 } else { -1.0 })
  bob = 5.0 * stride(body).abs()

  <g
    class="walker"
    opacity={svg.number(@opacity)}
    transform="translate(0 {svg.number(14.0 * @nearness + bob)})"
  >
    <ellipse
      class="shadow"
      cx={svg.number(@x)}
      cy="100"
      rx="52"
      ry="7"
      opacity={svg.number(@nearness)}
    />
    <Torso look={@look} frame={body.skeleton}/>
    <Legs look={@look} body={body} heading={if @nearness > 0.3 { some(heading) } else { none }}/>
    <Arms look={@look} body={body}/>
    <Head
      look={@look}
      body={body}
      expression={if @is_leaving and @is_at_seat { Expression.startled } else { Expression.blank }}
      gaze={heading}
    />
    if @is_leaving and @is_at_seat {
      <g transform={svg.placed(Vector(@x, -325.0))}>
        <Remark text={if rider.has_missed { "Too far!" } else { "My stop!" }}/>
      </g>
    }
  </g>
}
