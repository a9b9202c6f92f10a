test "a sleeper passes through every stage in order, at any pace" {
  pace = each(1..=12)
  var sleep = Sleep(:awake)
  var seen: List<Stage> = [:awake]
  for _ in 0..40_000 {
    sleep.sink(pace)
    if seen.last() != sleep.stage() { seen.push(sleep.stage()) }
  }

  expect seen == [:awake, :drowsy, :nodding, :dozing, :sound_asleep]
}

test "rousing may skip stages, and never deepens sleep" {
  var sleep = Sleep(:sound_asleep)
  sleep.rouse_to(:drowsy)
  expect sleep.stage() == :drowsy
  sleep.rouse_to(:dozing)
  expect sleep.stage() == :drowsy
}
