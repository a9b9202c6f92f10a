// The row of controls under the picture.
import icons { Icon }
import ./button { Button }
import ./hand
import ./physics/carriage { Motion, gentle_from, rough_from }
import ./ride
import ./words

pub view Controls(edit shows_x_ray: Bool, on.start_journey, on.next_train) {
  live advice = match ride.journey {
    some(journey) => words.journey_advice(journey)
    none => words.advice(ride.current)
  }

  <div class="controls">
    <Gauge/>
    <p class="advice" class.urgent={ride.journey?.timetable.is_warning() == true} role="status">
      {@advice}
    </p>
    <div class="row">
      <Button aria-pressed={hand.is_lulling} on.press={hand.toggle_lulling()}>
        <Icon name={icons.rocking_chair}/>"Rock it for me"
      </Button>
      <Button aria-pressed={@shows_x_ray} on.press={@shows_x_ray = not @shows_x_ray}>
        <Icon name={icons.bone}/>"X-ray"
      </Button>
      <Button on.press={on.start_journey()}><Icon name={icons.route}/>"Start a journey"</Button>
      <Button on.press={on.next_train()}><Icon name={icons.train_front}/>"Next train"</Button>
    </div>
  </div>
}

// How far along the gauge the needle is, in percent. Its zones end at 20, 75 and 100.
fn needle_percent(agitation: F64) -> F64 {
  if agitation < gentle_from { return 20.0 * agitation / gentle_from }
  min(20.0 + 55.0 * ((agitation - gentle_from) / (rough_from - gentle_from)).sqrt(), 100.0)
}

expect [0.0, 60.0, 420.0, 1500.0, 9000.0].map(needle_percent) == [0.0, 20.0, 47.5, 75.0, 100.0]

view Gauge() {
  live motion = ride.current.carriage.motion()
  live percent = needle_percent(ride.current.carriage.agitation).round_to(1)

  <div class="gauge" role="img" aria-label="The ride is {@motion.name}">
    for zone in Motion.all {
      <span class="zone-{zone.name}" class.current={zone == @motion}>{zone.name}</span>
    }
    <div class="needle" style.left="{@percent}%"></div>
  </div>
}
