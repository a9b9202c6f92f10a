import ../bench_helpers { every_body, expect_no_overlap }
import ./skeleton { Posture }

fn three_abreast() -> Crowd {
  Crowd([-132.0, 0.0, 132.0].map(seat_x => Build {
    seat_x,
    back_length: 132.0,
    head_radius: 31.0,
    head_mass: 1.1,
  }))
}

test "a slack body topples until its head comes to rest on a neighbor" {
  var crowd = three_abreast()
  upright = Intent { tone: 1.0 }
  intents = [upright, Intent { tone: 0.2, lean: 1.2, tilt: 1.2 }, upright]
  for _ in 0..1000 { crowd.tick(intents, 0.0) }

  resting_at = every_body(crowd)[1].skeleton.head()
  for _ in 0..100 {
    crowd.tick(intents, 0.0)
    expect crowd.is_head_touching(1, :right) and not crowd.is_head_touching(1, :left)
    expect (every_body(crowd)[1].skeleton.head() - resting_at).length() < 0.1
  }
}

data Whim { lean: i8, slide: i8, is_slack: Bool, is_shrugging: Bool }

fn Whim.intent(self) -> Intent {
  (lean, shrug) = (F64(@lean.clamp(-4, 4)), if @is_shrugging { 1.0 } else { 0.0 })
  posture = Posture { slide: F64(@slide) / 3.0, droop: 1.0, left_shrug: shrug, right_shrug: shrug }
  Intent { tone: if @is_slack { 0.0 } else { 1.0 }, lean, tilt: lean, posture, haste: 30.0 }
}

test "no thrashing puts a head in a shoulder" (rounds: [([Whim; 3], i8); 4]) {
  var crowd = three_abreast()
  for (whims, sway) in rounds {
    for _ in 0..40 {
      crowd.tick(whims.map(whim => whim.intent()), F64(sway) / 20.0)
      expect_no_overlap(crowd)
    }
  }
}
