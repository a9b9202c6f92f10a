import ./bench_helpers { ann_and_ben, ann_on_ben, ben_between_two, ride, watch_ride }

// All that's said about one seat over some seconds, without repeats.
fn story(take start: Bench, seat: Int) -> List<Text> {
  var told = List<Text>()
  watch_ride(edit start, 7, :absent, now => {
    line = activity(now, seat)
    if told.last() != line { told.push(line) }
  })

  told
}

test "a refused head is told from both sides" {
  expect story(ann_and_ben(3900, :awake), 0)
    == ["Sinking toward Ben", "Resting on Ben", "Shrugged off", "Keeping to their seat"]
  expect story(ann_and_ben(3900, :awake), 1)[1..4]
    == ["Stiffening under Ann", "Edging away from Ann", "Shrugging off Ann"]
}

test "a shrug is told whichever shoulder it's on, though the other has a head on it too" {
  told = story(ben_between_two(each(Side.all)), 1)
  expect told.has("Shrugging off Ann") and told.has("Shrugging off Cy")
}

test "an accepted head is propped up by someone awake, and leaned back on by someone sleepy" {
  expect story(ann_and_ben(4000, :awake), 1).last() == "Propping up Ann"
  expect story(ann_and_ben(4000, :drowsy), 1)
    == ["Fighting it", "Stiffening under Ann", "Leaning back on Ann"]
}

test "a topple is told, and an empty seat says so" {
  var left = ann_on_ben(:dozing)
  expect activity(left, 0) == "Resting on Ben"
  left.stand_up(1)
  expect story(left, 0)[..3] == ["Toppling into the gap", "Roused by a fall", "Drooping"]
  expect story(left, 1) == ["Empty"]
}

test "the advice follows the rocking" {
  var shaken = ann_and_ben(4000, :awake)
  expect advice(shaken).starts_with("Rock slowly")
  ride(edit shaken, 2, :gentle)
  expect advice(shaken).starts_with("That's it.")
  ride(edit shaken, 2, :rough)
  expect advice(shaken).starts_with("Too rough!") and activity(shaken, 0) == "Hanging on"
}
