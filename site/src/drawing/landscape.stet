// The country that the train runs through. Each layer is a strip of identical tiles, which the
// style sheet slides along by one tile over and over.
import random
import ../physics/vector { Vector }
import ./svg

const tile_width = 1200
const tiles = [-3, -2, -1, 0, 1, 2, 3]

// This is enough to fill any window, however much wider or taller it is than the carriage.
const extent = 3600

const stars = scattered_stars()

fn scattered_stars() -> Text {
  var rng = random.new(7)
  var path = ""
  for _ in 0..420 {
    at = Vector(3200.0 * rng.float() - 1600.0, -90.0 - 700.0 * rng.float())
    path.add("M {svg.point(at)} h 0 ")
  }

  path
}

// `night` runs from 0, at sunset, to 1. `traveled` winds the strips on by that many seconds.
pub view Landscape(night: F64, traveled: F64) {
  <defs>
    <Sky id="sunset" top="#3b3670" middle="#d9788a" horizon="#ffc978"/>
    <Sky id="midnight" top="#14152b" middle="#35489a" horizon="#8f93dc"/>
  </defs>
  <Backdrop fill="url(#sunset)"/>
  <circle class="sun" cx="-300" cy={-165.0 + 260.0 * night} r="46"/>
  <g class="night" opacity={night}>
    <Backdrop fill="url(#midnight)"/>
    <path class="stars" d={stars}/>
  </g>
  <Strip
    traveled={traveled}
    layer="mountains"
    shape="v -110 q 70 -10 150 -50 q 30 -14 60 0 q 110 56 220 28 q 70 -20 150 8 q 90 22 200 -46 q 30 -16 60 0 q 130 74 240 52 q 60 -10 121 8 v 310 h -1201 Z"
  />
  <Strip
    traveled={traveled}
    layer="hills"
    shape="q 150 -90 330 -40 t 330 0 q 150 -44 300 16 q 140 60 241 24 v 200 h -1201 Z"
  />
  <Strip
    traveled={traveled}
    layer="woods"
    shape="m 0 130 h 90 l 30 -110 l 30 90 l 24 -64 l 26 84 h 200 q -10 -70 50 -66 q 30 -50 70 -4 q 56 0 44 70 h 190 v -44 l 40 -32 l 40 32 v 44 h 130 l 28 -96 l 28 96 h 181 v 70 h -1201 Z"
  />
  <Strip
    traveled={traveled}
    layer="poles"
    shape="m 0 180 v -430 m -26 16 h 52 m -26 0 q 600 80 1200 0"
  />
  <g fill-opacity={svg.number(0.4 * night)}><Backdrop fill="#0c1436"/></g>
  <path
    class="moon"
    opacity={svg.number(night * night)}
    d="M 300 -250 a 24 24 0 1 0 26 32 a 21 21 0 0 1 -26 -32 Z"
  />
  <rect class="ground" x={-extent} y="180" width={2 * extent} height={extent}/>
  <path class="sleepers" style.animation-delay="{-traveled}s" d="M {-extent} 191 H {extent}"/>
  <path class="rail" d="M {-extent} 183 H {extent}"/>
}

view Sky(id: Literal, top: Literal, middle: Literal, horizon: Literal) {
  <linearGradient id={id} gradientUnits="userSpaceOnUse" x1="0" x2="0" y1="-480" y2="-60">
    <stop offset="0" stop-color={top}/>
    <stop offset="0.58" stop-color={middle}/>
    <stop offset="1" stop-color={horizon}/>
  </linearGradient>
}

view Backdrop(fill: Literal) {
  <rect fill={fill} x={-extent} y={-extent} width={2 * extent} height={extent + 200}/>
}

view Strip(layer: Literal, shape: Str, traveled: F64) {
  <path
    class="strip {layer}"
    style.animation-delay="{-traveled}s"
    d={tiles.map(tile => "M {tile * tile_width} 0 {shape}").join(" ")}
  />
}
