// Hair and hats, for a head at the origin whose radius is 30. A beanie matches its owner's coat.
import ../commuters { Look }
import ../physics/skeleton { Side }
import ./colors

const center_parting = "M -31 2 C -36 -44 36 -44 31 2 Q 22 -16 0 -21 Q -22 -16 -31 2 Z"
const sideburns = "M -30 -12 h 8 q -1 9 -8 15 Z M 30 -12 h -8 q 1 9 8 15 Z"

// This part goes behind the head. Braids hang down, however far `tilt` has turned the head.
pub view BackHair(look: Look, tilt: F64) {
  <g class="inked" fill={colors.hairs[look.hair]}>
    match look.hairstyle {
      :bob => <path d="M -36 18 C -46 -54 46 -54 36 18 Q 33 28 18 26 H -18 Q -33 28 -36 18 Z"/>
      :bun => <circle cy="-39" r="13"/>
      :curls => <path d="M -29 12 a 11 11 0 0 1 -7 -19 a 12 12 0 0 1 6 -20 a 13 13 0 0 1 19 -12 a 15 15 0 0 1 22 0 a 13 13 0 0 1 19 12 a 12 12 0 0 1 6 20 a 11 11 0 0 1 -7 19 Z"/>
      :braids => for side in Side.all {
        <g transform="translate({28.0 * side.sign} 8) rotate({(-tilt).to_degrees().round()})">
          for knot in [28, 17, 6] { <ellipse cy={knot} rx="5.5" ry="7.5"/> }
        </g>
      }
      else => {}
    }
  </g>
}

pub view FrontHair(look: Look) {
  live hat = colors.coats[look.coat]

  <g class="inked" fill={colors.hairs[look.hair]}>
    match look.hairstyle {
      :side_part => <path d="M -30 0 Q -37 -24 -19 -29 C -6 -46 42 -38 30 0 Q 25 -8 23 -17 Q 0 -13 -16 -22 Q -25 -14 -30 0 Z"/>
      :bob => <path d="M -33 10 C -42 -49 42 -49 33 10 Q 25 2 23 -14 Q 0 -18 -23 -14 Q -25 2 -33 10 Z"/>
      :bun | :braids => <path d={center_parting}/>
      :curls => <path
        class="unlined"
        d="M -32 -4 C -36 -44 36 -44 32 -4 a 9 9 0 0 1 -10 -12 a 9 9 0 0 1 -14 -4 a 10 10 0 0 1 -16 0 a 9 9 0 0 1 -14 4 a 9 9 0 0 1 -10 12 Z"
      />
      :bald => {
        <path d="M -30 0 q -8 -14 7 -21 q 2 12 -7 21 Z M 30 0 q 8 -14 -7 -21 q -2 12 7 21 Z"/>
        <path class="nose" d="M -5 -30 q -2 -7 3 -9 M 2 -30 q 1 -7 7 -7"/>
      }
      :beanie => {
        <path d={sideburns}/>
        <circle class="paper" cy="-46" r="7"/>
        <path fill={@hat} d="M -29 -18 C -26 -50 26 -50 29 -18 Z"/>
        <path fill={@hat} d="M -31 -10 Q 0 -22 31 -10 L 30 -21 Q 0 -33 -30 -21 Z"/>
      }
      :flat_cap => {
        <path d={sideburns}/>
        <path class="tweed" d="M -30 -11 C -46 -44 46 -44 30 -11 Q 0 -24 -30 -11 Z"/>
        <path class="tweed" d="M -30 -11 Q 0 -34 30 -11 Q 0 -17 -30 -11 Z"/>
      }
      :headphones => {
        <path class="paper" d="M -35 -2 C -40 -54 40 -54 35 -2 h -5 C 32 -44 -32 -44 -30 -2 Z"/>
        <path d="M -30 -4 C -32 -43 32 -43 30 -4 l -9 -14 l -6 3 l -7 -6 l -7 5 l -8 -5 l -7 5 l -7 -2 Z"/>
        for x in [-38, 26] {
          <rect class="paper" x={x} y="-9" width="12" height="24" rx="6"/>
        }
      }
    }
  </g>
}
