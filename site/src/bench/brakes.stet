// What a hard stop does to the bench.
part of bench

pub fn Bench.stop_hard(edit self) {
  claim only_rousing_ends_a_hush(old @passengers, @passengers)
  claim every seat, person in @passengers {
    depth_of(person) <= Int(Stage.nodding) * stage_depth
      and person?.is_toppling() == old @passengers[seat]?.is_toppling()
  }

  claim leaves_shoulders_alone(old @passengers, @passengers)
  claim identical(self, Bench { ..old self, passengers: @passengers })
  claim all_keep_their_seats(old @passengers, @passengers)
  claim is_no_deeper(@passengers, old @passengers)
  claim every seat, person in @passengers {
    Int(stage_of(person)) == min(Int(stage_of(old @passengers[seat])), Int(Stage.nodding))
  }

  for edit occupant in @passengers {
    if edit occupant is some(person) { person.startle(:brakes) }
  }
}
