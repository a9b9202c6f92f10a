// What a journey adds to the picture: a platform, the doors and the mark for a soft stop.
import ../floor_plan { half_width }
import ../physics/carriage { reach }
import ../physics/skeleton { Side }
import ../rules/ticks
import ../rules/timetable { Station, Timetable, braking_ticks, leg_ticks, mark }
import ./svg

// Distances along the line are in seconds at full speed. The train pulls away as it brakes, evenly.
const braking_seconds = F64(braking_ticks) * ticks.seconds
const leg_length = F64(leg_ticks - braking_ticks) * ticks.seconds

fn covered_from_rest(elapsed: Int) -> F64 {
  seconds = F64(elapsed) * ticks.seconds
  if elapsed < braking_ticks {
    seconds * seconds / braking_seconds / 2.0
  } else {
    seconds - braking_seconds / 2.0
  }
}

fn left_to_go(timetable: Timetable) -> F64 {
  if timetable.is_halted { return 0.0 }
  if timetable.is_braking() { return covered_from_rest(leg_ticks - timetable.elapsed) }
  leg_length - covered_from_rest(timetable.elapsed)
}

pub fn distance_traveled(timetable: Timetable) -> F64 {
  F64(Int(timetable.station) + 1) * leg_length - left_to_go(timetable)
}

// A platform is close by, so it passes faster than the country does.
const platform_speed = 1500.0

pub data Sighting { station: Station, x: F64 }

// The platform that the train is coming to, standing at or leaving.
pub fn platform_in_sight(timetable: Timetable) -> Sighting? {
  if timetable.is_halted or timetable.is_braking() {
    return Sighting {
      station: timetable.station,
      x: svg.number(platform_speed * left_to_go(timetable)),
    }
  }

  if timetable.elapsed >= braking_ticks { return none }
  last = try Station.all.get(Int(timetable.station) - 1)
  Sighting { station: last, x: svg.number(-platform_speed * covered_from_rest(timetable.elapsed)) }
}

fn half_platform(seats: Int) -> F64 { half_width(seats) + 330.0 }

// The part of a station that's behind the train.
pub view Canopy(x: F64, seats: Int) {
  live half = half_platform(seats)

  <g transform="translate({x} 0)">
    <path class="palings" d="M {40.0 - @half} 42 H {@half - 40.0}"/>
    <path
      class="paling-rails"
      d="M {40.0 - @half} 14 H {@half - 40.0} M {40.0 - @half} 62 H {@half - 40.0}"
    />
    <path class="deck" d="M {30.0 - @half} 84 H {@half - 30.0} L {@half} 140 H {-@half} Z"/>
    for side in Side.all {
      <g transform="scale({side.sign} 1)">
        <g transform="translate({@half - 120.0} 0)">
          <path
            class="column"
            d="M 0 92 V -335 M -52 -335 q 52 0 52 60 q 0 -60 52 -60 M -12 92 h 24"
          />
          <circle class="glow" cx="-52" cy="-268" r="44"/>
          <path class="flex" d="M -52 -335 v 48"/>
          <path class="lantern" d="M -66 -284 l 14 -10 l 14 10 l -5 32 h -18 Z"/>
        </g>
      </g>
    }
    <path class="valance" d="M {30.0 - @half} -336 H {@half - 30.0}"/>
    <path class="awning" d="M {20.0 - @half} -342 l 50 -40 H {@half - 70.0} l 50 40 Z"/>
  </g>
}

// The edge of the platform hides the wheels. Its name is off to the right, clear of the mark.
pub view Platform(sighting: Sighting, seats: Int) {
  live half = half_platform(seats)

  <g class="platform" transform="translate({sighting.x} 0)">
    <rect class="brickwork" x={-@half} y="140" width={2.0 * @half} height="66"/>
    <path class="mortar" d="M {-@half} 166 H {@half} M {-@half} 186 H {@half}"/>
    <path
      class="perpends"
      d="M {12.0 - @half} 156 H {@half} M {36.0 - @half} 176 H {@half} M {12.0 - @half} 196 H {@half}"
    />
    <rect class="coping" x={-@half - 6.0} y="134" width={2.0 * @half + 12.0} height="13" rx="4"/>
    <rect class="nameboard" x="90" y="144" width="250" height="54" rx="12"/>
    <text x="215" y="183">{sighting.station.label}</text>
  </g>
}

// Where the carriage's middle has to be for a soft stop, and a pointer that shows where it is.
pub view Mark(offset: F64, is_steady: Bool) {
  <g class="mark" class.steady={is_steady}>
    <rect x={-reach} y="152" width={mark + reach} height="44" rx="6"/>
    <text x={-reach - 12.0} y="185">"hold here"</text>
    <path
      class="pointer inked"
      d="M -16 128 h 32 L 0 172 Z"
      transform="translate({svg.number(offset)} 0)"
    />
  </g>
}

const swinging_ticks = 50

// From 0 to 1. The doors stay open for those who are still on foot, until the train leaves.
pub fn door_opening(timetable: Timetable) -> F64 {
  swung = svg.number(F64(min(timetable.elapsed, swinging_ticks)) / F64(swinging_ticks))
  if timetable.is_calling() { return swung }
  if timetable.is_halted or timetable.station == :yawnley { 0.0 } else { 1.0 - swung }
}

// Each end of the carriage has a door, which is seen edge on until it swings out.
pub view Doors(seats: Int, opening: F64) {
  for side in Side.all {
    <g class="door" transform="scale({side.sign} 1) translate({half_width(seats)} 0)">
      <rect class="doorway" x="-9" y="-272" width="18" height="372" opacity={opening}/>
      <g transform="translate(8 0) scale({opening} 1)">
        <path
          class="leaf"
          fill-rule="evenodd"
          d="M 0 -272 l 54 -10 V 110 L 0 100 Z M 11 -244 V -120 h 32 V -249 Z"
        />
        <path class="window" d="M 11 -244 V -120 h 32 V -249 Z"/>
        <path class="pinstripe" d="M 11 -30 V 74 l 32 5 V -30 Z M 34 -72 h 10"/>
      </g>
    </g>
  }
}
