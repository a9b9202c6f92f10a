import ../bench_helpers { ann_and_ben, every_body, heap, ride, watch_ride }

test "a poke anywhere unravels a heap, outward from whoever was poked" {
  var bench = heap(each(0..3), 7)
  poked = each(0..7)
  bench.poke(poked)
  expect stages(bench).count(stage => stage == :sound_asleep) == 6

  var ticks_asleep = List.filled(7, 0)
  watch_ride(edit bench, 5, :absent, now => {
    for seat, stage in stages(now) {
      if stage == :sound_asleep { ticks_asleep[seat] += 1 }
    }
  })

  for seat, body in every_body(bench.crowd) {
    expect ticks_asleep[seat] == max(40 * (seat - poked).abs() - 1, 0)
    expect stages(bench)[seat] == if seat == poked { Stage.awake } else { Stage.drowsy }
    expect (body.skeleton.hips().x - seat_x(seat, 7)).abs() < 0.1
    expect body.skeleton.chest_angle.abs() < 0.1
    expect not Side.all.any(side => bench.crowd.is_head_touching(seat, side))
  }
}

test "a poke doesn't cross a gap" {
  var bench = ann_and_ben(4500, :nodding)
  ride(edit bench, 10, :absent)
  bench.poke(2)
  ride(edit bench, 2, :absent)
  expect stages(bench) == [:dozing, :nodding, :awake]
  bench.poke(1)
  ride(edit bench, 2, :absent)
  expect stages(bench) == [:drowsy, :awake, :awake]
}
