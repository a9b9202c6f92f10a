// Plays a leg in which the carriage is steady from one tick until another.
fn halt_after(from: Int, until: Int) -> Halt? {
  var timetable = Timetable()
  for tick in 0..25 * 120 { timetable.tick(from <= tick < until) }
  timetable.halts.last()
}

test "a stop is soft only if all of its last second is steady" {
  expect halt_after(2880, 3000) == Halt.soft and halt_after(0, 3000) == Halt.soft
  expect halt_after(2881, 3000) == Halt.hard and halt_after(0, 2999) == Halt.hard
}

expect is_steady(-40.0, false) and is_steady(-110.0, false)
expect not is_steady(-39.9, false) and not is_steady(40.0, false) and not is_steady(-60.0, true)

test "each leg has its warning at 20 seconds, its brakes at 22 and its halt at 25" {
  var timetable = Timetable()
  for station in Station.all {
    for tick in 0..25 * 120 {
      expect timetable.station == station and not timetable.is_halted
      expect timetable.is_warning() == (tick >= 20 * 120)
      expect (timetable.braking() > 0.0) == (tick > 22 * 120)
      timetable.tick(false)
    }

    for _ in 0..4 * 120 {
      expect timetable.is_halted and timetable.braking() == 0.0 and not timetable.is_boarding()
      expect timetable.is_alighting() == (station != :terminus)
      timetable.tick(false)
    }

    expect not timetable.is_alighting() and timetable.is_boarding() == (station != :terminus)
    if station != :terminus { timetable.depart() }
  }

  expect timetable.has_ended() and timetable.halts.size == 5
}
