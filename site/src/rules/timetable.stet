// Where a journey has got to, and how the train stopped at each station.
import ./ticks

pub table Station | label: Str {
  yawnley         | "Yawnley"
  napford         | "Napford"
  dozewell        | "Dozewell"
  snorbury        | "Snorbury"
  terminus        | "Nod End"
}

pub type Halt = soft | hard

pub const leg_ticks = 25 * ticks.per_second
pub const braking_ticks = 3 * ticks.per_second
const brakes_at = leg_ticks - braking_ticks
const warning_at = brakes_at - 2 * ticks.per_second

// People get off for this long after a halt. The doors then stay open for those who get on.
pub const alighting_ticks = 4 * ticks.per_second

// A stop is soft if the carriage is held at or left of the mark for this long before the halt.
pub const mark = -40.0
const steady_ticks = ticks.per_second

pub type Timetable {
  // The station that the train is at, or is heading for.
  pub readonly station: Station = :yawnley,
  pub readonly is_halted: Bool = false,
  // The time since the train last set off or halted.
  pub readonly elapsed: Int = 0,
  pub readonly halts: List<Halt> = [],
  ticks_steady: Int = 0,
}
  claim 0 <= @elapsed and (@is_halted or @elapsed < leg_ticks)
  claim @halts.size == Int(@station) + (if @is_halted { 1 } else { 0 })

pub fn Timetable.new() -> Timetable { Timetable {} }

pub fn is_steady(offset: F64, is_rough: Bool) -> Bool {
  claim result == (not is_rough and offset <= -40.0)

  offset <= mark and not is_rough
}

// Plays one tick. `was_steady` is how the last one left the carriage.
pub fn Timetable.tick(edit self, was_steady: Bool) {
  claim @station == old @station
  claim @ticks_steady == if was_steady { old @ticks_steady + 1 } else { 0 }

  // The train halts after just 25 seconds, and softly only after a whole steady second.
  claim if not old @is_halted and old @elapsed + 1 == 25 * ticks.per_second {
    @has_just_halted()
      and @halts
        == old @halts + [if @ticks_steady >= ticks.per_second { Halt.soft } else { Halt.hard }]
  } else {
    @is_halted == old @is_halted and @elapsed == old @elapsed + 1 and @halts == old @halts
  }

  @ticks_steady = if was_steady { @ticks_steady + 1 } else { 0 }
  @elapsed += 1
  if @is_halted or @elapsed < leg_ticks { return }

  @halts.push(if @ticks_steady >= steady_ticks { :soft } else { :hard })
  @is_halted = true
  @elapsed = 0
}

pub fn Timetable.depart(edit self) {
  require @is_boarding()

  claim Int(@station) == Int(old @station) + 1 and not @is_halted and @elapsed == 0
  claim @halts == old @halts

  @station = Station.all[Int(@station) + 1]
  @is_halted = false
  @elapsed = 0
}

pub spec fn Timetable.hard_stops(self) -> Int { @halts.count(halt => halt == :hard) }

// From the warning until the halt.
pub fn Timetable.is_warning(self) -> Bool { not @is_halted and @elapsed >= warning_at }
pub fn Timetable.is_braking(self) -> Bool { not @is_halted and @elapsed >= brakes_at }
pub fn Timetable.has_just_halted(self) -> Bool { @is_halted and @elapsed == 0 }
pub fn Timetable.has_ended(self) -> Bool { @is_halted and @station == :terminus }

// The doors are open all through a call, in which people alight and then board. The last call is
// the tick on which the one gives way to the other.
pub fn Timetable.is_calling(self) -> Bool { @is_halted and @station != :terminus }
pub fn Timetable.is_alighting(self) -> Bool { @is_calling() and @elapsed < alighting_ticks }
pub fn Timetable.is_last_call(self) -> Bool { @is_calling() and @elapsed == alighting_ticks }
pub fn Timetable.is_boarding(self) -> Bool { @is_calling() and @elapsed >= alighting_ticks }

// The push to the right that the brakes give, as a fraction of someone's weight. They bite at once,
// and ease off toward the halt. Much more would hold a head in the heap off its shoulder.
pub fn Timetable.braking(self) -> F64 {
  if not @is_braking() { return 0.0 }
  seconds = F64(@elapsed - brakes_at) * ticks.seconds
  min(4.0 * seconds, 0.6 - 0.2 * seconds)
}
