// Where things are in a carriage, measured from its middle. The simulation and the drawing both go
// by this.
import ./commuters

pub const seat_width = 132.0

pub fn seat_x(seat: Int, seats: Int) -> F64 {
  claim if 0 <= seat < seats <= commuters.most_seats { -400.0 <= result <= 400.0 }

  (F64(seat) - (F64(seats) - 1.0) / 2.0) * seat_width
}

pub fn half_bench(seats: Int) -> F64 { F64(seats) * seat_width / 2.0 + 8.0 }

// How far it is to either end wall, and so to the door that's in it.
pub fn half_width(seats: Int) -> F64 { half_bench(seats) + 62.0 }
