// One person's part in a journey: where they're bound, and how far they've got.
import ./bench { build_of }
import ./commuters { Commuter }
import ./floor_plan { half_width, seat_width, seat_x }
import ./physics/body { Body }
import ./rules/timetable { Station }

// Standing up and sitting down each take this long.
pub const rising_ticks = 60

// Walkers appear and vanish this far beyond a door.
pub const platform_walk = 70.0

// People go through these in order, though those who start are already seated. In the aisle they
// have their own body, and otherwise it's in the bench's crowd.
pub type Place =
  | walking_on(Body)
  | sitting_down(ticks_left: Int)
  | seated
  | standing_up(ticks_left: Int)
  | walking_off(Body)
  | gone

pub data Rider {
  commuter: Commuter,
  seat: Int,
  stop: Station,
  place: Place = :seated,
  has_missed: Bool = false,
  got_off_at: Station? = none,
}

pub fn Rider.is_on_bench(self) -> Bool { @place is :sitting_down(_) | :seated }
pub fn Rider.is_on_foot(self) -> Bool { @place is not :seated | :gone }

pub fn Rider.body_in_aisle(self) -> read Body? {
  if @place is :walking_on(body) | :walking_off(body) { body } else { none }
}

// Someone is due at their own stop, and at each station after it.
pub fn Rider.is_due_at(self, station: Station) -> Bool {
  @is_on_bench() and Int(@stop) <= Int(station)
}

pub fn Rider.risen_at(self, station: Station) -> Rider {
  Rider { ..self, place: :standing_up(rising_ticks), got_off_at: station }
}

// -1 or 1, for the door that's nearer to a seat.
pub fn way_out(seat: Int, seats: Int) -> F64 {
  if seat_x(seat, seats) < 0.0 { -1.0 } else { 1.0 }
}

// Where someone leaves the picture, or enters it with `ahead` people in front of them.
pub fn outside(seat: Int, seats: Int, ahead: Int = 0) -> F64 {
  way_out(seat, seats) * (half_width(seats) + platform_walk + F64(ahead) * seat_width)
}

pub fn newcomer(
  take commuter: Commuter,
  seat: Int,
  seats: Int,
  stop: Station,
  ahead: Int,
) -> Rider {
  build = build_of(commuter, seat_x(seat, seats))
  Rider {
    commuter,
    seat,
    stop,
    place: :walking_on(body.standing_at(build, outside(seat, seats, ahead: ahead))),
  }
}
