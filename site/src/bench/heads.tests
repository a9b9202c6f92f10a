import ../bench_helpers { Hand, ann_and_ben, ben_between_two, every_body, ride, watch_ride }

fn bens_reactions(edit bench: Bench) -> List<Reaction> {
  var seen = List<Reaction>()
  watch_ride(edit bench, 12, :absent, now => {
    reaction = now.everyone()[1].reaction(:left)
    if seen.last() != reaction { seen.push(reaction) }
  })

  seen
}

test "a dozer takes a second or more to sink onto a shoulder" {
  var bench = ann_and_ben(4000, :awake)
  watch_ride(edit bench, 1, :absent, now => { expect not now.everyone()[0].is_resting() })
  ride(edit bench, 3, :absent)
  expect bench.everyone()[0].is_resting()
}

test "a patient neighbor stiffens, and then lets a head stay" {
  var bench = ann_and_ben(4000, :awake)
  expect bens_reactions(edit bench) == [:at_ease, :stiffening, :accepting]
  expect bench.everyone()[0].stage() == :dozing and not bench.everyone()[1].is_leaning_back()
}

test "a sleepy neighbor has more patience, and leans back" {
  var bench = ann_and_ben(3200, :nodding)
  expect bens_reactions(edit bench) == [:at_ease, :stiffening, :accepting]
  expect bench.everyone()[1].is_leaning_back()
    and every_body(bench.crowd)[1].skeleton.head_angle < -0.3
}

test "a neighbor who's just short of patience edges away before shrugging" {
  var bench = ann_and_ben(3900, :awake)
  expect bens_reactions(edit bench) == [:at_ease, :stiffening, :edging_away, :shrugging, :at_ease]
}

test "a shrug throws a head off, and half wakes its owner" {
  var bench = ann_and_ben(1000, :awake)
  expect bens_reactions(edit bench) == [:at_ease, :stiffening, :shrugging, :at_ease]
  expect bench.everyone()[0].stage() == :nodding and not bench.crowd.is_head_touching(0, :right)
}

test "edging moves the hips away from a head, and a shrug lifts the shoulder that's under it" {
  var bench = ann_and_ben(3900, :awake)
  var furthest = 0.0, highest = 0.0
  watch_ride(edit bench, 6, :absent, now => {
    ben = every_body(now.crowd)[1].skeleton
    across = (ben.right_shoulder - ben.left_shoulder).turned(-ben.chest_angle)
    furthest = max(furthest, ben.hips().x)
    highest = max(highest, across.y)
  })

  expect furthest > 10.0 and highest > 20.0
}

test "a shrug is no smaller for a head on the other shoulder" {
  side = each(Side.all)
  var bench = ben_between_two(side), highest = 0.0
  watch_ride(edit bench, 6, :absent, now => {
    posture = every_body(now.crowd)[1].posture
    highest = max(highest, if side == :left { posture.left_shrug } else { posture.right_shrug })
  })

  expect highest > 0.95
}

// The weight that a neighbor rests on someone with, if they do.
fn weight_on(bench: Bench, seat: Int, side: Side) -> Int? {
  guest = try bench.everyone().get(seat + side.step)
  if guest.is_resting() and guest.side != side { guest.resting_weight() } else { none }
}

test "all through a ride, each reaction fits the figures, and no head is kept waiting" {
  set_time_limit(120s)
  var bench = on_train(each(1842..1846), 7)
  var tick = 0, landed_at = Map<(Int, Side), Int>(), seen_at = Map<(Int, Side), Int>()
  var reactions = Set<Reaction>()
  watch_ride(edit bench, 40, each(Hand.gentle, :arrows, :brisk), now => {
    tick += 1
    for seat, host in now.everyone() {
      for side in Side.all {
        shoulder = (seat, side)
        reaction = host.reaction(side)
        reactions.add(reaction)
        weight = weight_on(now, seat, side) else {
          expect reaction is :at_ease | :shrugging
          if seen_at.get(shoulder) == tick - 240 { _ = landed_at.swap_remove(shoulder) }
          continue
        }

        seen_at[shoulder] = tick
        expect reaction != :at_ease
        expect reaction == :stiffening or (reaction == :accepting) == (weight <= host.patience())
        if reaction is :accepting | :shrugging {
          _ = landed_at.swap_remove(shoulder)
        } else {
          landing = landed_at.get_or_insert(shoulder, tick)
          expect tick - landing < 300
        }
      }
    }
  })

  expect reactions.has(:accepting) and reactions.has(:shrugging)
}

fn expect_heads_to_stay_in_place(take bench: Bench, seconds: Int, hand: Hand) {
  var stopwatch = Stopwatch {}
  watch_ride(edit bench, seconds, hand, now => stopwatch.expect_heads_in_place(now))
}

test "a sound sleeper who turns to the middle takes their head off the other neighbor" {
  expect_heads_to_stay_in_place(on_train(1940, 4), 15, :faint)
}

test "a head that's been shrugged off isn't pushed back by a sleeper on the other side" {
  expect_heads_to_stay_in_place(on_train(1875, 4), 25, :faint)
}

// Faint rocking is the hardest case, since no sway lifts the head.
test "wherever the dozers sit, no heavy head goes unnoticed" (train: Int, is_dozing: [Bool; 7]) {
  set_time_limit(120s)
  var people = commuters.on_train(train, 7)
  for seat, edit person in people {
    person.boards_as = if is_dozing[seat] { :dozing } else { :drowsy }
  }

  expect_heads_to_stay_in_place(Bench(people), 25, :faint)
}

test "a head comes to rest only while it's touching a neighbor" {
  var bench = on_train(1842, 5)
  var is_in_the_air = [true; 5]
  watch_ride(edit bench, 40, :brisk, now => {
    for seat, person in now.everyone() {
      expect not (is_in_the_air[seat] and person.is_resting())
      is_in_the_air[seat] =
        not (person.is_resting() or now.crowd.is_head_touching(seat, person.side))
    }
  })
}

test "until there's a heap, a head that's been off a shoulder for 0.6 seconds isn't resting on it" {
  var bench = on_train(each(1842..1846), 7)
  var ticks_off = [0; 7], longest = 0
  watch_ride(edit bench, 40, :brisk, now => {
    for seat, person in now.everyone() {
      is_off = person.is_resting() and not now.crowd.is_head_touching(seat, person.side)
      ticks_off[seat] = if is_off and not now.is_one_heap() { ticks_off[seat] + 1 } else { 0 }
      longest = max(longest, ticks_off[seat])
    }
  })

  expect 60 < longest < 72
}
