// What a passenger holds, drawn between their hands.
import ../commuters { Belonging }

// How many degrees it has tipped over by the time that its owner is sound asleep.
table furthest_tip(belonging: Belonging) -> F64 {
  :phone     => 70.0
  :flowers   => 62.0
  :coffee    => -34.0
  :newspaper => -14.0
  :book      => 18.0
  :briefcase => 6.0
  :cat       => 0.0
}

pub view Held(belonging: Belonging, slump: F64) {
  <g class="inked" transform="rotate({(furthest_tip(belonging) * slump * slump).round_to(1)})">
    match belonging {
      :phone => {
        <rect fill="#454a68" x="-14" y="-32" width="28" height="44" rx="5"/>
        <circle class="paper unlined" cx="-6" cy="-24" r="2.6"/>
      }
      :newspaper => <g transform="translate(0 {(20.0 * slump).round_to(1)})">
        <path class="paper" d="M 0 -30 L -33 -35 V 12 L 0 17 L 33 12 V -35 Z V 17"/>
        <path
          class="seam"
          d="M -27 -14 l 20 3 M -27 -7 l 20 3 M 7 -22 l 20 -3 M 7 -15 l 20 -3 M 7 -8 l 20 -3"
        />
        <path class="ink" d="M -26 -27 l 19 3 v 3 l -19 -3 Z"/>
      </g>
      :coffee => {
        <path class="paper" d="M -14 -26 h 28 l -4 38 h -20 Z"/>
        <path class="leather" d="M -13 -14 h 26 l -2 15 h -22 Z M -16 -26 l 3 -7 h 26 l 3 7 Z"/>
      }
      :book => {
        <path class="paper" d="M 0 -18 Q -10 -28 -24 -28 V 0 H 24 V -28 Q 10 -28 0 -18 Z"/>
        <path fill="#8f2d3c" d="M 0 -16 L -27 -23 V 9 L 0 16 L 27 9 V -23 Z V 16"/>
      }
      :briefcase => {
        <path class="edge" d="M -9 -2 v -9 h 18 v 9"/>
        <rect class="leather" x="-36" y="-2" width="72" height="42" rx="5"/>
        <path class="seam" d="M -36 17 H 36"/>
        <rect fill="#e9b44c" x="-4" y="13" width="8" height="9"/>
      }
      :flowers => <Flowers/>
      :cat => <Cat is_asleep={slump > 0.85}/>
    }
  </g>
}

view Flowers() {
  <path fill="#5f9a55" d="M 0 0 Q -28 -14 -26 -30 L 0 -20 L 26 -30 Q 28 -14 0 0 Z"/>
  for (x, y) in [(0, -42), (-12, -32), (12, -31)] key x {
    <circle fill={if x == 0 { "#ffd75e" } else { "#f0657d" }} cx={x} cy={y} r="9"/>
    <circle class="ink" cx={x} cy={y} r="1"/>
  }
  <path class="paper" d="M -18 -22 L 0 -16 L 18 -22 L 4 20 h -8 Z"/>
}

view Cat(is_asleep: Bool) {
  <g fill="#8d8a9c">
    <path d="M 16 20 q 20 8 12 38 q -4 6 -8 0 q 6 -20 -8 -28 Z"/>
    <ellipse cy="10" rx="24" ry="21"/>
    <path d="M -17 -16 l -1 -19 l 12 7 h 12 l 12 -7 l -1 19 C 19 4 -19 4 -17 -16 Z"/>
  </g>
  <path
    class="feature"
    d={if is_asleep { "M -11 -15 q 3 3 7 0 M 4 -15 q 4 3 7 0" } else { "M -7 -18 v 4 M 7 -18 v 4" }}
  />
  <path class="nose" d="M -5 -8 q 3 2 5 -2 q 2 4 5 2 M -14 -9 h -9 M 14 -9 h 9"/>
}
