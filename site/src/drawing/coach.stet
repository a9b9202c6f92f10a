// The carriage itself, with its near side cut away.
import ../floor_plan { half_bench, half_width, seat_x }
import ../physics/vector { Vector }
import ./svg

const ceiling = -310.0
const floor = 112.0

pub fn room(seats: Int) -> Text {
  svg.rounded_box(-half_width(seats), ceiling, 2.0 * half_width(seats), floor - ceiling, 34.0)
}

fn windows(seats: Int) -> Text {
  count = seats / 2
  pitch = (2.0 * half_bench(seats) + 50.0) / F64(count)
  left = -half_bench(seats) - 4.0
  List
    .filled_by(
      count,
      i => svg.rounded_box(left + F64(i) * pitch, -268.0, pitch - 42.0, 150.0, 30.0),
    )
    .join("")
}

// The lights are turned down as `night` goes from 0 to 1.
pub view Coach(seats: Int, night: F64, traveled: F64) {
  live half = half_width(seats)
  live wall = room(seats) + windows(seats)

  <Bogie x={-@half + 135.0} traveled={traveled}/>
  <Bogie x={@half - 135.0} traveled={traveled}/>
  <rect
    class="roof"
    x={-@half + 22.0}
    y={ceiling - 30.0}
    width={2.0 * @half - 44.0}
    height="60"
    rx="26"
  />
  <rect
    class="iron"
    x={-@half - 30.0}
    y={floor - 4.0}
    width={2.0 * @half + 60.0}
    height="16"
    rx="5"
  />
  <path class="wall" fill-rule="evenodd" d={@wall}/>
  <path class="window" d={windows(seats)}/>
  <rect class="paneling" x={-@half} y="-70" width={2.0 * @half} height={floor + 60.0}/>
  <path class="trim" d="M {-@half} -70 H {@half}"/>
  <path class="dimness" fill-rule="evenodd" d={@wall} fill-opacity={svg.number(0.36 * night)}/>
  <Seating seats={seats}/>
  <path class="hull" d={room(seats)}/>
  <rect
    class="sill"
    x={-@half - 8.0}
    y={floor - 12.0}
    width={2.0 * @half + 16.0}
    height="34"
    rx="8"
  />
  <path class="pinstripe" d="M {-@half + 14.0} {floor + 11.0} H {@half - 14.0}"/>
  <path class="handrail" d="M {-@half + 8.0} -288 H {@half - 8.0}"/>
}

view Seating(seats: Int) {
  live half = half_bench(seats)

  <defs>
    <pattern id="moquette" width="22" height="22" patternUnits="userSpaceOnUse">
      <rect width="22" height="22" fill="#23585c"/>
      <path d="M 11 5 l 6 6 l -6 6 l -6 -6 Z" fill="#2e6d6d"/>
      <circle cx="11" cy="11" r="1.4" fill="#d9a441"/>
    </pattern>
  </defs>
  <rect
    class="under-seat"
    x={-@half + 8.0}
    y="30"
    width={2.0 * @half - 16.0}
    height={floor - 30.0}
  />
  <path class="heater" d="M {-@half + 30.0} 70 H {@half - 30.0}"/>
  <rect
    class="upholstery"
    fill="url(#moquette)"
    x={-@half}
    y="-104"
    width={2.0 * @half}
    height="130"
    rx="22"
  />
  <rect
    class="upholstery"
    fill="url(#moquette)"
    x={-@half - 8.0}
    y="4"
    width={2.0 * @half + 16.0}
    height="38"
    rx="15"
  />
}

view Bogie(x: F64, traveled: F64) {
  <g transform="translate({x} 152)">
    for axle in [-48, 48] {
      <g transform="translate({axle} 0)">
        <circle class="wheel" r="26"/>
        <path
          class="spokes"
          style.animation-delay="{-traveled}s"
          d="M -22 0 H 22 M -11 -19 L 11 19 M 11 -19 L -11 19"
        />
      </g>
    }
    <path class="iron" d="M -58 7 v -14 l 30 -14 h 56 l 30 14 v 14 Z"/>
  </g>
}

pub view Straps(seats: Int, swing: F64) {
  for gap in 0..=seats {
    <g class="strap" transform={svg.placed(Vector(seat_x(gap, seats + 1), -288.0), angle: -swing)}>
      <circle cy="44" r="11"/>
      <path d="M 0 -2 V 33"/>
    </g>
  }
}
