import ../bench_helpers { Hand, ann_and_ben, ann_on_ben, ride, watch_ride }

fn hushed(bench: Bench) -> List<Bool> { bench.everyone().map(person => person.is_hushed()) }

// Ann and Cy are awake, and the ride has just become gentle.
fn ben_rocked(stage: Stage) -> Bench {
  var people = commuters.on_train(1, 3).map(person => Commuter { ..person, boards_as: :awake })
  people[1].boards_as = stage
  var bench = Bench(people)
  ride(edit bench, 1, :gentle)
  bench
}

test "a hush takes one person through each stage to sound asleep in a second, and lasts for two" {
  start = each(Stage.awake, :drowsy, :nodding, :dozing)
  frame = each(1, ticks.most_per_frame)
  var bench = ben_rocked(start), seen = [start] + List<Stage>()
  bench.hush(1)
  for tick in 0..240 by frame {
    expect hushed(bench) == [false, true, false]
    expect tick < 120 or stages(bench)[1] == :sound_asleep
    bench.advance(frame, Hand.gentle.pull(120 + tick))
    if seen.last() != stages(bench)[1] { seen.push(stages(bench)[1]) }
  }

  expect seen == Stage.all[Int(start)..] and not hushed(bench).has(true)
  expect stages(bench) == [:awake, :sound_asleep, :awake]
}

test "a hush does nothing on a still or rough ride, to a sound sleeper, or to an empty seat" {
  var shaken = ben_rocked(:dozing), left = ben_rocked(:dozing)
  ride(edit shaken, 1, :rough)
  left.stand_up(1)
  before = each(ann_and_ben(4000, :dozing), shaken, ben_rocked(:sound_asleep), left)
  var bench = copy before
  expect not bench.can_hush(1)
  bench.hush(1)
  expect bench == before
}

test "a hush settles someone who has just been poked, or who's stiffening under a head" {
  var bench = ann_and_ben(1000, :awake)
  ride(edit bench, 1, :gentle)
  for tick in 120..600 {
    if bench.everyone()[1].bothered_side() is none { bench.advance(1, Hand.gentle.pull(tick)) }
  }

  expect bench.everyone()[1].bothered_side() == Side.left
  if each(false, true) { bench.poke(1) }
  bench.hush(1)
  watch_ride(edit bench, 1, :gentle, now => { expect not now.everyone()[1].is_startled() })
  expect stages(bench)[1] == :sound_asleep

  // His stiffening lasts a little over a second, and by then he has the patience for her.
  ride(edit bench, 1, :gentle)
  expect stages(bench)[..2] == [:dozing, :sound_asleep] and bench.is_joined(0, :right)
}

test "a hush ends a topple, and no fall rouses the sleeper afterward" {
  var bench = ann_on_ben(:dozing)
  ride(edit bench, 1, :gentle)
  bench.stand_up(1)
  expect bench.passengers[0]?.is_toppling() == true
  bench.hush(0)
  for _ in 0..3 {
    ride(edit bench, 1, :gentle)
    expect bench.passengers[0]?.stage() == :sound_asleep
  }
}

type Rousing = poke | neighbor | hard_stop | gap | newcomer | shaking

test "whatever rouses a sound sleeper rouses a hushed one, who then sinks at the usual pace" {
  var bench = ann_on_ben(:dozing)
  ride(edit bench, 1, :gentle)
  bench.hush(0)
  for tick in 0..each(1, 30) { bench.advance(1, Hand.gentle.pull(120 + tick)) }
  expect bench.passengers[0]?.is_hushed() == true
  rousing = each(Rousing.all)
  match rousing {
    :poke => bench.poke(0)
    :neighbor => bench.poke(1)
    :hard_stop => bench.stop_hard()
    :gap => bench.stand_up(1)
    :newcomer => bench.make_room(1)
    :shaking => {}
  }

  ride(edit bench, 1, if rousing == :shaking { :rough } else { :gentle })
  ann = bench.passengers[0] else panic("she stays")
  expect not ann.is_hushed()
  expect ann.stage() == match rousing {
    :poke | :shaking => Stage.awake
    :neighbor => Stage.drowsy
    :hard_stop | :gap | :newcomer => Stage.nodding
  }
}

test "a shrug rouses a hushed dozer only if it comes before they're sound asleep" {
  var history = List<Bench>(), bench = ann_and_ben(1000, :awake)
  while bench.everyone()[1].reaction(:left) != :shrugging {
    history.push(bench)
    bench.advance(1, Hand.gentle.pull(history.size))
  }

  head_start = each(2, 30)
  bench = copy history[history.size - head_start]
  bench.hush(0)
  for tick in 0..60 {
    bench.advance(1, Hand.gentle.pull(history.size - head_start + 1 + tick))
  }

  expect stages(bench)[0] == if head_start == 2 { Stage.nodding } else { Stage.sound_asleep }
  expect hushed(bench)[0] == (head_start == 30)
}

test "a hush waits while the ride is still, and goes on if it's gentle again in time" {
  var bench = ben_rocked(:nodding), ahead = copy bench, motions = List<carriage.Motion>()
  watch_ride(edit ahead, 8, :absent, now => motions.push(now.carriage.motion()))
  last_gentle = motions.find_last_where(motion => motion == :gentle) else panic("it was rocked")
  for _ in 0..last_gentle { bench.advance(1, none) }

  // There's one tick of gentle ride left.
  expect bench.can_hush(1)
  bench.hush(1)
  seconds_still = each(1, 2)
  ride(edit bench, seconds_still, :absent)
  expect bench.carriage.motion() == :still and stages(bench)[1] == :nodding
  ride(edit bench, 1, :arrows)
  expect stages(bench)[1] == if seconds_still == 1 { Stage.sound_asleep } else { Stage.nodding }
}
