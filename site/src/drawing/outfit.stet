// The trimmings on a coat.
import ../commuters { Look, first_coats }
import ../physics/skeleton { Skeleton, neck }
import ./colors
import ./svg

pub view Trimmings(look: Look, frame: Skeleton) {
  live coat = colors.coats[look.coat]
  live accent = colors.coats[(look.coat + 2) % first_coats]

  // The fastening follows the spine, so it shows how the back is bending.
  if look.outfit != :stripes {
    <path class="seam" d={svg.line_through(frame.joints[..=neck])}/>
  }
  <g class="inked" transform={svg.placed(frame.joints[neck], angle: frame.chest_angle)}>
    match look.outfit {
      :suit => {
        <path class="paper" d="M -15 -7 L 0 3 L 15 -7 L 0 54 Z"/>
        <path fill={@accent} d="M -5 3 h 10 l -3 8 l 4 26 l -6 14 l -6 -14 l 4 -26 Z"/>
        <path
          fill={@coat}
          d="M -14 -8 l -11 18 l 6 4 l -4 6 L 0 54 Z M 14 -8 l 11 18 l -6 4 l 4 6 L 0 54 Z"
        />
      }
      :scarf => {
        <path fill={@accent} d="M 4 8 h 17 l 3 46 h -19 Z"/>
        <path class="seam" d="M 5 38 h 18 M 5 45 h 18"/>
        <path fill={@accent} d="M -21 -10 Q 0 2 21 -10 Q 29 0 23 9 Q 0 23 -23 9 Q -29 0 -21 -10 Z"/>
      }
      :hoodie => {
        <path class="cord" d="M -8 14 v 26 M 8 14 v 20"/>
        <path
          fill={@coat}
          d="M -15 -13 Q -10 2 0 6 Q 10 2 15 -13 C 44 -12 24 16 0 18 C -24 16 -44 -12 -15 -13 Z"
        />
      }
      :cardigan => {
        <path class="paper" d="M 0 5 L -12 -8 C -32 0 -12 28 0 5 C 12 28 32 0 12 -8 Z"/>
        for y in [24, 38, 52] { <circle class="ink" cx="6" cy={y} r="1.2"/> }
      }
      :stripes => {
        <path class="stripes" d="M -34 24 q 34 7 68 0 M -34 40 q 34 7 68 0 M -32 56 q 32 7 64 0"/>
        <path class="paper" d="M -12 -8 Q 0 8 12 -8 l 7 2 Q 0 28 -19 -6 Z"/>
      }
    }
  </g>
}
