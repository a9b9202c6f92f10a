// The whole picture.
import ../bench { Bench }
import ../floor_plan { half_width }
import ../hand { Draggable }
import ../passenger { Passenger }
import ../physics/body { Body }
import ../physics/carriage { reach }
import ../physics/vector { Vector }
import ../ride
import ../rider { Rider }
import ./bubbles { Dream, Murmurs }
import ./coach { Coach, Straps }
import ./face
import ./figure { Arms, Head, Legs, Torso }
import ./landscape { Landscape }
import ./station { Canopy, Doors, Mark, Platform }
import ./svg
import ./walker { OnFoot, Walker }
import ./x_ray { XRay }

const top = -365.0
const height = 570.0

live seats = ride.current.passengers.size
live night = svg.number(ride.darkness)
live width = 2.0 * (half_width(@seats) + reach * F64(@seats) / 7.0)

live riders: List<Rider> = ride.journey?.riders else []
live timetable = ride.journey?.timetable
live traveled = (@timetable.map(station.distance_traveled) else 0.0).round_to(3)

live platform = if @timetable is some(timetable) {
  station.platform_in_sight(timetable)
} else {
  none
}

live door_opening = @timetable.map(station.door_opening) else 0.0

pub view Scene(shows_x_ray: Bool) {
  <Draggable
    class="scene"
    class.on-journey={@timetable is not none}
    viewBox="{-@width / 2.0} {top} {@width} {height}"
    preserveAspectRatio="xMidYMax meet"
    role="img"
    aria-label="A train carriage with a bench of commuters"
    size={Vector(@width, height)}
    carriage_offset={ride.current.carriage.offset()}
    on.poke={ride.poke(value)}
  >
    <Landscape night={@night} traveled={@traveled}/>
    if @platform is some(sighting) { <Canopy x={sighting.x} seats={@seats}/> }
    <g class="carriage" transform="translate({svg.number(ride.current.carriage.offset())} 0)">
      <Coach seats={@seats} night={@night} traveled={@traveled}/>
      if @door_opening > 0.0 { <Doors seats={@seats} opening={@door_opening}/> }
      <Straps seats={@seats} swing={ride.current.carriage.swing()}/>
      <People/>
      if shows_x_ray {
        <Walkers/>
        <XRays/>
      }
      <Overhead/>

      // Walkers pass in front of the remarks, which are as high as their faces.
      if not shows_x_ray { <Walkers/> }
    </g>
    if @platform is some(sighting) { <Platform sighting={sighting} seats={@seats}/> }
    if ride.journey is some(journey) and journey.timetable.is_warning() {
      <Mark offset={journey.bench.carriage.offset()} is_steady={journey.is_steady()}/>
    } else if ride.current.carriage.motion() == :still and not ride.current.is_one_heap() {
      <text class="cue" y={if @platform is none { 164 } else { 180 }}>
        "← drag →"
      </text>
    }
  </Draggable>
}

// Someone who's on the bench, in mind and body.
data Sitter { key seat: Int, person: Passenger, body: Body }

live sitters: List<Sitter> = sitters_on(ride.current)

fn sitters_on(bench: Bench) -> List<Sitter> {
  var found = List<Sitter>()
  for seat, occupant in bench.passengers {
    if occupant is some(person) and bench.crowd.bodies[seat] is some(body) {
      found.push(Sitter { seat, person, body })
    }
  }

  found
}

// Heads come after all the bodies, so that no coat hides a face.
view People() {
  for sitter in @sitters {
    Sitter { seat, person, body } = sitter
    <g class="passenger" data-seat={seat} on.pointerdown={hand.press_on(seat)}>
      <Torso look={person.commuter.look} frame={body.skeleton}/>
      <Legs look={person.commuter.look} body={body}/>
      <Arms look={person.commuter.look} body={body}/>
    </g>
  }
  for sitter in @sitters {
    Sitter { seat, person, body } = sitter
    <g class="passenger" data-seat={seat} on.pointerdown={hand.press_on(seat)}>
      <Head
        look={person.commuter.look}
        body={body}
        expression={face.expression_of(person)}
        gaze={person.bothered_side()?.sign else 0.0}
      />
    </g>
  }
}

view Walkers() {
  for index, rider in @riders key index {
    body = if rider.place is :standing_up(_) {
      ride.current.crowd.body(rider.seat)
    } else {
      rider.body_in_aisle()
    }
    if body is some(walking) { <Walker rider={rider} body={walking} seats={@seats}/> }
  }
}

// A plate over the whole room, which shows everyone who's solid, and then those in the aisle.
view XRays() {
  live plate = coach.room(@seats)

  <path class="x-ray-plate" d={@plate}/>
  for seat, body in ride.current.crowd.bodies key seat {
    if body is some(solid) { <XRay body={solid}/> }
  }
  for index, rider in @riders key index {
    if rider.body_in_aisle() is some(body) {
      <OnFoot rider={rider} body={body} seats={@seats}>
        <XRay body={body} is_solid={false}/>
      </OnFoot>
    }
  }
}

view Overhead() {
  for sitter in @sitters {
    <Murmurs person={sitter.person} seat={sitter.seat} frame={sitter.body.skeleton}/>
  }
  if ride.current.is_one_heap() { <Dream/> }
}
