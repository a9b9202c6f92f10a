// The reactions that a shoulder goes through, without repeats.
fn reactions(edit shoulder: Shoulder, load: Weight?, patience: Int, ticks: Int) -> List<Reaction> {
  var seen = List<Reaction>()
  for _ in 0..ticks {
    shoulder.react(load, patience)
    if seen.last() != shoulder.reaction { seen.push(shoulder.reaction) }
  }

  seen
}

expect resting_weight(5000, :awake) == 0
expect resting_weight(5000, :dozing) == 4000
expect resting_weight(5800, :sound_asleep) == 5400
expect patience(2000, :awake) == 2000
expect patience(2000, :dozing) == 3800

test "a head that weighs just what the bearer can stand is accepted" {
  var shoulder = Shoulder()
  expect reactions(edit shoulder, 4000, 4000, 900) == [:stiffening, :accepting]
  expect reactions(edit shoulder, none, 4000, 1) == [:at_ease]
}

test "a head that's a little too heavy is edged away from, and then shrugged off" {
  var shoulder = Shoulder()
  expect reactions(edit shoulder, 4001, 4000, 300) == [:stiffening, :edging_away, :shrugging]
}

test "a head that's far too heavy is just shrugged off, and the shrug plays out" {
  var shoulder = Shoulder()
  expect reactions(edit shoulder, 4000, 1000, 140) == [:stiffening, :shrugging]
  expect reactions(edit shoulder, none, 1000, 100) == [:shrugging, :at_ease]
}

test "an accepted head is refused as soon as patience runs short" {
  var shoulder = Shoulder()
  _ = reactions(edit shoulder, 5000, 6000, 300)
  expect reactions(edit shoulder, 5000, 1200, 1) == [:shrugging]
}
