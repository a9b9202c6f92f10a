import ../bench_helpers { Hand, every_body, heap, ride, watch_ride }

test "any bench can be rocked into one heap, which holds, and breathes as one" {
  set_time_limit(120s)
  var bench = heap(each(0..8), each(3..=7))
  watch_ride(edit bench, 10, :gentle, now => { expect now.is_one_heap() })
  watch_ride(edit bench, 10, :absent, now => { expect now.is_one_heap() })

  watch_ride(edit bench, 5, :absent, now => {
    breaths = every_body(now.crowd).map(body => body.posture.breath).sorted()
    expect breaths[breaths.size - 1] - breaths[0] < 0.2
  })
}

// Makes a heap with `before`, and then goes on for ten seconds with `after`.
fn expect_heap_to_hold(take bench: Bench, before: Hand, after: Hand) {
  tick = rock_into_heap(edit bench, before)
  var stopwatch = Stopwatch {}
  for now in tick..tick + 10 * ticks.per_second {
    bench.advance(1, after.pull(now))
    expect bench.is_one_heap()

    // It's a heap of bodies, and not only of minds.
    stopwatch.expect_heads_in_place(bench)
  }
}

test "a heap holds from its first moment, whether the rocking goes on or stops" {
  set_time_limit(120s)
  hand = each(Hand.gentle, :arrows, :brisk)
  bench = on_train(each(120..123), each(4, 5, 7))
  expect_heap_to_hold(bench, hand, each(hand, Hand.absent))
}

// Each of these lifted a head for longest in a search of thousands of rides.
test "a heap holds while a sway keeps one head off its shoulder" {
  (train, seats) = each((133, 5), (5786, 4))
  expect_heap_to_hold(on_train(train, seats), :arrows, :arrows)
}

test "sleepers who lie in separate clumps aren't a heap" {
  var bench =
    Bench(commuters.on_train(1, 4).map(person => Commuter { ..person, boards_as: :sound_asleep }))
  ride(edit bench, 10, :absent)
  expect [0, 1, 2, 3].map(seat => bench.is_joined(seat, :right)) == [true, false, true, false]
  expect not bench.is_one_heap()
}

// Among people like these, shrugs could run back and forth for minutes.
test "a bench of impatient people still ends in a heap" {
  people = commuters.on_train(each(60..70), 6)
  var bench = Bench(people.map(person => Commuter { ..person, temper: 1000 }))
  ride(edit bench, 100, :gentle)
  expect bench.is_one_heap()
}

test "two sleepers who are pressed hard together still join the heap" {
  var bench = on_train(2758, 7)
  for tick in 0..100 * ticks.per_second {
    bench.advance(1, if tick / 90 % 2 == 0 { -70.0 } else { 70.0 })
  }

  expect bench.is_one_heap()
}
