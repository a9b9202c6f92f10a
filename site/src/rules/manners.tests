// The reactions that a shoulder goes through, without repeats.
fn reactions(edit shoulder: Shoulder, load: Weight?, patience: Int, ticks: Int) -> List<Reaction> {
  var seen = List<Reaction>()
  for _ in 0..ticks {
    shoulder.react(load, patience)
    if seen.last() != shoulder.reaction { seen.push(shoulder.reaction) }
  }

  seen
}

expect resting_weight(5000, :awake) == 0
expect resting_weight(5000, :dozing) == 4000
expect resting_weight(5800, :sound_asleep) == 5400
expect patience(2000, :awake) == 2000
expect patience(2000, :dozing) == 3800

test "a head that weighs just what the bearer can stand is accepted" {
  var shoulder = Shoulder()
  expect reactions(edit shoulder, 4000, 4000, 900) == [:stiffening, :accepting]
  expect reactions(edit shoulder, none, 4000, 1) == [:at_ease]
}

test "a head that's a little too heavy is edged away from, and then shrugged off" {
  var shoulder = Shoulder()
  expect reactions(edit shoulder, 4001, 4000, 300) == [:stiffening, :edging_away, :shrugging]
}

test "a head that's far too heavy is just shrugged off, and the shrug plays out" {
  var shoulder = Shoulder()
  expect reactions(edit shoulder, 4000, 1000, 140) == [:stiffening, :shrugging]
  expect reactions(edit shoulder, none, 1000, 100) == [:shrugging, :at_ease]
}

test "an accepted head is refused as soon as patience runs short" {
  var shoulder = Shoulder()
  _ = reactions(edit shoulder, 5000, 6000, 300)
  expect reactions(edit shoulder, 5000, 1200, 1) == [:shrugging]
}

test "an accepted head that bounces is welcome back, but after two seconds it's a surprise" {
  var shoulder = Shoulder()
  _ = reactions(edit shoulder, 4000, 4000, 300)
  _ = reactions(edit shoulder, none, 4000, 239)
  expect reactions(edit shoulder, 4000, 4000, 300) == [:accepting]
  _ = reactions(edit shoulder, none, 4000, 240)
  expect reactions(edit shoulder, 4000, 4000, 300) == [:stiffening, :accepting]
}

test "a head can't put off its shrug by bouncing" {
  (ticks_on, ticks_off) = (each(1, 70, 131, 200, 281), each(1, 12, 100, 239))
  var shoulder = Shoulder()
  for tick in 0..1000 {
    is_on = tick % (ticks_on + ticks_off) < ticks_on
    shoulder.react(if is_on { 4100 } else { none }, 4000)
    if shoulder.reaction == :shrugging { break }
    expect tick < 300 or not is_on
  }

  expect shoulder.reaction == :shrugging
}

test "a head that's up to 1.2 kg too heavy is edged away from first" {
  var polite = Shoulder(), blunt = Shoulder()
  expect reactions(edit polite, 4200, 3000, 140) == [:stiffening, :edging_away]
  expect reactions(edit blunt, 4300, 3000, 140) == [:stiffening, :shrugging]
}
