import ./skeleton { Posture, shoulder_radius }

fn Crowd.every_body(self) -> List<Body> { @bodies.map(body => body else panic("a seat is empty")) }

fn three_abreast() -> Crowd {
  Crowd([-132.0, 0.0, 132.0].map(seat_x => Build {
    seat_x,
    back_length: 132.0,
    head_radius: 31.0,
    head_mass: 1.1,
  }))
}

// This is measured on the skeletons, which are what's drawn, and not on the row's outlines.
fn narrowest_gap(crowd: Crowd) -> F64 {
  var narrowest = F64.infinity()
  for a in crowd.every_body() {
    for b in crowd.every_body() {
      for side in Side.all {
        apart = (a.skeleton.head() - b.skeleton.shoulder(side)).length()
        narrowest = min(narrowest, apart - a.skeleton.head_radius - shoulder_radius)
      }
    }
  }

  narrowest
}

test "a slack body topples until its head comes to rest on a neighbor" {
  var crowd = three_abreast()
  upright = Intent { tone: 1.0 }
  intents = [upright, Intent { tone: 0.2, lean: 1.2, tilt: 1.2 }, upright]
  for _ in 0..1000 { crowd.tick(intents, 0.0) }

  resting_at = crowd.every_body()[1].skeleton.head()
  for _ in 0..100 {
    crowd.tick(intents, 0.0)
    expect crowd.is_head_touching(1, :right) and not crowd.is_head_touching(1, :left)
    expect (crowd.every_body()[1].skeleton.head() - resting_at).length() < 0.1
  }
}

data Whim { lean: i8, slide: i8, is_slack: Bool, is_shrugging: Bool }

fn Whim.intent(self) -> Intent {
  (lean, shrug) = (F64(@lean.clamp(-4, 4)), if @is_shrugging { 1.0 } else { 0.0 })
  posture = Posture { slide: F64(@slide) / 3.0, droop: 1.0, left_shrug: shrug, right_shrug: shrug }
  Intent { tone: if @is_slack { 0.0 } else { 1.0 }, lean, tilt: lean, posture, haste: 30.0 }
}

test "no thrashing puts a head in a shoulder" (rounds: [([Whim; 3], i8); 4]) {
  var crowd = three_abreast()
  for (whims, sway) in rounds {
    for _ in 0..40 {
      crowd.tick(whims.map(whim => whim.intent()), F64(sway) / 20.0)

      // The outlines are rounded to hundredths.
      expect narrowest_gap(crowd) > -0.02
    }
  }
}
