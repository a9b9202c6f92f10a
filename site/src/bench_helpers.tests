// What the simulation's tests share: ways to rock a bench, benches to start from, and its bodies.
import math { tau }
import ./bench { Bench, on_train }
import ./commuters { Commuter, Seats }
import ./physics/body { Body }
import ./physics/crowd { Crowd }
import ./physics/skeleton { Side, shoulder_radius }
import ./rules/sleep { Stage }
import ./rules/ticks

// `faint` is nearly still, `arrows` holds each key for 1.5 seconds, and `brisk` is nearly rough.
pub type Hand = absent | faint | gentle | arrows | brisk | rough

pub fn Hand.pull(self, tick: Int) -> F64? {
  seconds = F64(tick) * ticks.seconds
  match self {
    :absent => none
    :faint => 25.0 * (tau * seconds / 2.5).sin()
    :gentle => 60.0 * (tau * seconds / 2.5).sin()
    :arrows => if tick / 180 % 2 == 0 { -70.0 } else { 70.0 }
    :brisk => if tick / 84 % 2 == 0 { -70.0 } else { 70.0 }
    :rough => 200.0 * (tau * seconds / 0.5).sin()
  }
}

// Calls `watch` after each tick.
pub fn watch_ride(edit bench: Bench, seconds: Int, hand: Hand, watch: fn(Bench)) {
  for tick in 0..seconds * ticks.per_second {
    bench.advance(1, hand.pull(tick))
    watch(bench)
  }
}

pub fn ride(edit bench: Bench, seconds: Int, hand: Hand) {
  watch_ride(edit bench, seconds, hand, _ => {})
}

// Ann is dozing, and is about to put 4 kg of her head on Ben.
pub fn ann_and_ben(bens_temper: Int, bens_stage: Stage) -> Bench {
  people = commuters.on_train(1, 3)
  Bench([
    Commuter { ..people[0], name: "Ann", head_weight: 5000, boards_as: :dozing },
    Commuter { ..people[1], name: "Ben", temper: bens_temper, boards_as: bens_stage },
    Commuter { ..people[2], name: "Cy", boards_as: :awake },
  ])
}

// Ann and Cy both doze onto Ben. One head is far too heavy for him, and the other only a little.
pub fn ben_between_two(heavier: Side) -> Bench {
  people = commuters.on_train(1, 3)
  (anns_head, cys_head) = if heavier == :left { (5800, 4200) } else { (4200, 5800) }
  Bench([
    Commuter { ..people[0], name: "Ann", head_weight: anns_head, boards_as: :dozing },
    Commuter { ..people[1], name: "Ben", temper: 3000, boards_as: :awake },
    Commuter { ..people[2], name: "Cy", head_weight: cys_head, boards_as: :dozing },
  ])
}

// Ann is resting on Ben, who has the patience for her.
pub fn ann_on_ben(anns_stage: Stage) -> Bench {
  people = commuters.on_train(1, 3)
  var bench = Bench([
    Commuter { ..people[0], name: "Ann", head_weight: 4200, boards_as: anns_stage },
    Commuter { ..people[1], name: "Ben", temper: 4500, boards_as: :awake },
    Commuter { ..people[2], name: "Cy", boards_as: :awake },
  ])

  ride(edit bench, 8, :absent)
  expect bench.is_joined(0, :right)
  bench
}

pub fn heap(train: Int, seats: Seats) -> Bench {
  var bench = on_train(train, seats)
  for _ in 0..20 {
    ride(edit bench, 5, :gentle)
    if bench.is_one_heap() { return bench }
  }

  panic("100 seconds of gentle rocking made no heap")
}

pub fn every_body(crowd: Crowd) -> List<Body> {
  crowd.bodies.map(body => body else panic("a seat is empty"))
}

// This is measured on the skeletons, which are what's drawn, and not on the row's outlines. The
// allowance is because those are rounded to hundredths.
pub fn expect_no_overlap(crowd: Crowd) {
  skeletons = crowd.bodies.filter_map(body => body?.skeleton)
  for a in skeletons {
    for b in skeletons {
      for side in Side.all {
        expect (a.head() - b.shoulder(side)).length() > a.head_radius + shoulder_radius - 0.02
      }
    }
  }
}
