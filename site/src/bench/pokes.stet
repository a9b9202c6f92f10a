// A poke, and the start that spreads from it.
part of bench

// How long it takes for one person's start to wake the next.
const ripple_ticks = 40

// A poke that's on its way to someone, through the neighbors between.
data Ripple { seat: Int, ticks_left: Int }

// Wakes someone, and then one by one everybody in the same heap.
pub fn Bench.poke(edit self, seat: Int) {
  claim stage_of(@passengers[seat]) == :awake
  claim if old @passengers[seat] is none { identical(self, old self) }
  claim all_keep_their_seats(old @passengers, @passengers)
  claim identical(@crowd, old @crowd) and identical(@carriage, old @carriage)
  claim is_no_deeper(@passengers, old @passengers)
  claim leaves_shoulders_alone(old @passengers, @passengers)
  claim only_rousing_ends_a_hush(old @passengers, @passengers)
  claim if old @is_one_heap() {
    every other in 0..@passengers.size {
      other == seat or @is_due_to_wake(other, (other - seat).abs() * ripple_ticks)
    }
  }

  @start_ripples(seat, :left)
  @start_ripples(seat, :right)
  if edit @passengers[seat] is some(person) { person.startle(:poke) }
}

fn Bench.start_ripples(edit self, seat: Int, side: Side) {
  require 0 <= seat < @passengers.size

  claim identical(self, Bench { ..old self, ripples: @ripples })
  claim every ripple in old @ripples { @is_due_to_wake(ripple.seat, ripple.ticks_left) }
  spec is_unbroken = every other in 1..old @passengers.size { old @is_joined(other, :left) }
  claim if is_unbroken {
    every other in 0..@passengers.size {
      if (other - seat) * side.step > 0 {
        @is_due_to_wake(other, (other - seat).abs() * ripple_ticks)
      }
    }
  }

  var reached = seat
  while @is_joined(reached, side) {
    invariant 0 <= reached < @passengers.size and (reached - seat) * side.step >= 0
    invariant every other in min(seat, reached)..=max(seat, reached) {
      other == seat or @is_due_to_wake(other, (other - seat).abs() * ripple_ticks)
    }

    reached += side.step
    @ripples.push(Ripple { seat: reached, ticks_left: (reached - seat).abs() * ripple_ticks })
  }
}

spec fn Bench.is_due_to_wake(self, seat: Int, ticks_left: Int) -> Bool {
  any ripple in @ripples { ripple.seat == seat and ripple.ticks_left == ticks_left }
}

// Each start that was on its way has come a tick closer, or has arrived and woken someone.
spec fn Bench.has_passed_on(self, ripples: [Ripple]) -> Bool {
  every ripple in ripples {
    if ripple.ticks_left == 1 {
      0 <= ripple.seat < @passengers.size
        and not stage_of(@passengers[ripple.seat]).is_at_least(:dozing)
    } else {
      ripple.ticks_left < 1 or @is_due_to_wake(ripple.seat, ripple.ticks_left - 1)
    }
  }
}

fn Bench.spread_ripples(edit self) {
  claim if old @ripples.is_empty() { identical(self, old self) }
  claim every ripple in old @ripples {
    if ripple.ticks_left > 1 { @is_due_to_wake(ripple.seat, ripple.ticks_left - 1) }
  }

  claim every ripple in old @ripples {
    if ripple.ticks_left == 1 {
      0 <= ripple.seat < @passengers.size
        and not stage_of(@passengers[ripple.seat]).is_at_least(:nodding)
    }
  }

  claim is_no_deeper(@passengers, old @passengers)
  claim leaves_shoulders_alone(old @passengers, @passengers)
  claim only_rousing_ends_a_hush(old @passengers, @passengers)
  claim every seat, person in @passengers {
    identical(person, old @passengers[seat])
      or (person is some(now) and now.is_newly_woken_by_neighbor())
  }

  for edit ripple in @ripples {
    ripple.ticks_left -= 1
    if ripple.ticks_left > 0 { continue }
    if edit @passengers[ripple.seat] is some(person) { person.startle(:neighbor) }
  }

  @ripples.retain(ripple => ripple.ticks_left > 0)
}
