// Leaving a seat, and taking one.
part of bench

// Someone leaves their seat, and whoever was resting on them topples into the gap. Their body rises
// in the row, and stays solid until it steps out.
pub fn Bench.stand_up(edit self, seat: Int) {
  require 0 <= seat < @passengers.size

  claim identical(@crowd, old @crowd) and identical(@carriage, old @carriage)
  claim is_no_deeper(@passengers, old @passengers)
  claim only_rousing_ends_a_hush(old @passengers, @passengers)
  claim leaves_shoulders_alone(old @passengers, @passengers)
  claim every other, person in @passengers {
    if other == seat {
      person is none
    } else if is_resting_on(old @passengers, other, seat) {
      is_same_person(old @passengers[other], person)
        and person is some(guest)
        and guest.is_toppling()
        and guest.stage() == :nodding
    } else {
      identical(person, old @passengers[other])
    }
  }

  for side in Side.all {
    if @load(seat, side) is not none and edit @passengers[seat + side.step] is some(guest) {
      guest.topple()
    }
  }

  @passengers[seat] = none

  // A start that was on its way to them isn't kept for the next person.
  @ripples.retain(ripple => ripple.seat != seat)
}

// Hands over the body of someone who has stood up.
pub fn Bench.step_out(edit self, seat: Int) -> Body {
  require @passengers[seat] is none and @crowd.bodies[seat] is not none

  claim identical(self, Bench { ..old self, crowd: @crowd })
  claim nobody_steps_in(old @crowd.outlines(), @crowd.outlines())

  @crowd.step_out(seat)
}

// Rouses anyone who's slumped where someone wants to sit.
pub fn Bench.make_room(edit self, seat: Int) {
  claim only_rousing_ends_a_hush(old @passengers, @passengers)
  claim leaves_shoulders_alone(old @passengers, @passengers)
  claim identical(self, Bench { ..old self, passengers: @passengers })
  claim all_keep_their_seats(old @passengers, @passengers)
  claim is_no_deeper(@passengers, old @passengers)
  claim every other, person in @passengers {
    if old @is_in_the_way(other, seat) {
      Int(stage_of(person)) == min(Int(stage_of(old @passengers[other])), Int(Stage.nodding))
    } else {
      identical(person, old @passengers[other])
    }
  }

  is_in_the_way = List.filled_by(@passengers.size, other => @is_in_the_way(other, seat))
  for other, edit occupant in @passengers {
    if is_in_the_way[other] and edit occupant is some(person) { person.startle(:newcomer) }
  }
}

fn Bench.is_in_the_way(self, other: Int, seat: Int) -> Bool {
  body = @crowd.body(other) else return false
  other != seat and body.skeleton.is_in_the_way_at(seat_x(seat, @passengers.size))
}

// Someone who's standing at an empty seat starts to sit down, if there's room.
pub fn Bench.try_seat(edit self, seat: Int, commuter: Commuter, body: Body) -> Bool {
  require 0 <= seat < @passengers.size and commuter.boards_as == :awake

  claim identical(@carriage, old @carriage) and @passengers.size == old @passengers.size
  claim nobody_steps_out(old @crowd.outlines(), @crowd.outlines())
  claim only_rousing_ends_a_hush(old @passengers, @passengers)
  claim if result { old @passengers[seat] is none } else { identical(@passengers, old @passengers) }
  claim every other, person in @passengers {
    if result and other == seat {
      person is some(newcomer) and identical(newcomer.commuter, commuter) and depth_of(person) == 0
    } else {
      identical(person, old @passengers[other])
    }
  }

  for other in 0..@passengers.size {
    if @is_in_the_way(other, seat) { return false }
  }

  if not @crowd.try_step_in(seat, body) { return false }
  @passengers[seat] = Passenger(commuter, seat)
  true
}
