// Who can be hushed, and what a hush changes.
part of bench

pub fn Bench.can_hush(self, seat: Int) -> Bool {
  claim result
    == (@carriage.motion() == :gentle
      and is_taken(@passengers, seat)
      and stage_of(@passengers[seat]) != :sound_asleep)

  person = @passenger(seat) else return false
  @carriage.motion() == :gentle and person.stage() != :sound_asleep
}

// Sets someone sinking quickly, though still a stage at a time.
pub fn Bench.hush(edit self, seat: Int) {
  claim identical(self, Bench { ..old self, passengers: @passengers })
  claim all_keep_their_seats(old @passengers, @passengers)
  claim every other, person in @passengers {
    if other == seat and old @can_hush(seat) {
      person is some(now) and old @passengers[seat] is some(was) and now.has_only_been_hushed(was)
    } else {
      identical(person, old @passengers[other])
    }
  }

  // It neither wakes anyone nor makes them skip a stage, and it can't disturb a heap.
  claim every other, person in @passengers { depth_of(person) == depth_of(old @passengers[other]) }
  claim if old @is_one_heap() { identical(@passengers, old @passengers) }

  if @can_hush(seat) and edit @passengers[seat] is some(person) { person.hush() }
}
