// When a bench of sleepers counts as one heap.
part of bench

// Sleepers have to stay together this long to be a heap, since a head may only be brushing past.
const settling_ticks = 2 * ticks.per_second

pub fn Bench.is_one_heap(self) -> Bool {
  claim if result {
    every person in @passengers { stage_of(person) == :sound_asleep }
  }

  claim if result {
    every seat in 1..@passengers.size { @is_joined(seat, :left) }
  }

  @ticks_settled == settling_ticks and @has_everyone_settled()
}

fn Bench.has_everyone_settled(self) -> Bool {
  claim result == (@ripples.is_empty() and every seat in 0..@passengers.size { @has_settled(seat) })

  for seat in 0..@passengers.size {
    if not @has_settled(seat) { return false }
  }

  @ripples.is_empty()
}

// Someone who leans away from the middle hasn't settled, since the next sway will roll them over.
fn Bench.has_settled(self, seat: Int) -> Bool {
  person = @passengers[seat] else return false
  person.stage() == :sound_asleep
    and person.is_resting()
    and @welcome(seat) == :accepting
    and inward(seat, @passengers.size) != person.side.opposite()
}

// Whether either of two neighbors has accepted the other's head.
pub fn Bench.is_joined(self, seat: Int, side: Side) -> Bool {
  person = @passenger(seat) else return false
  neighbor = @passenger(seat + side.step) else return false
  person.reaction(side) == :accepting or neighbor.reaction(side.opposite()) == :accepting
}

// The way to the middle of the bench, for anyone who isn't there.
fn inward(seat: Int, seats: Int) -> Side? {
  seats_to_the_right = seats - 1 - seat
  if seat == seats_to_the_right { return none }
  if seat < seats_to_the_right { Side.right } else { Side.left }
}
