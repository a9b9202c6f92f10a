test "a train always has the same passengers, and the next has others" (number: u16) {
  expect on_train(number, 7) == on_train(number, 7)
  expect on_train(number, 7) != on_train(Int(number) + 1, 7)
}

test "every seat has someone distinct, and just one boards dozing" (number: Int, seats: Seats) {
  people = on_train(number, seats)
  expect Set.of(people.map(person => person.name)).size == seats
  expect Set.of(people.map(person => person.look.coat)).size == seats
  expect people.count(person => person.boards_as.is_at_least(:dozing)) == 1
}

test "a shorter bench has the same people, as far as it goes" (number: Int, seats: Seats) {
  everyone = on_train(number, 7)
  for seat, person in on_train(number, seats) {
    expect person == Commuter { ..everyone[seat], boards_as: person.boards_as }
  }
}

test "there's a newcomer for every seat, though the whole bench leaves at every station" (
  number: Int,
) {
  var rng = random.new(number), met = on_train(number, 7)
  for _ in 0..4 {
    leaving = met.size - 7
    for _ in 0..7 {
      worn = met[leaving..].map(person => person.look.coat)
      met.push(newcomer(edit rng, met.map(person => person.name), worn))
    }

    expect Set.of(met[leaving..].map(person => person.look.coat)).size == 14
  }

  expect Set.of(met.map(person => person.name)).size == 35
}
