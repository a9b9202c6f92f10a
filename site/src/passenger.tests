fn dozer() -> Passenger {
  Passenger(Commuter { ..commuters.on_train(1, 3)[0], boards_as: :dozing }, 0)
}

test "every fright ends a hush, but only a poke ends a fall" {
  fright = each(Fright.all)
  var hushed = dozer(), falling = dozer()
  hushed.hush()
  hushed.startle(fright)
  expect not hushed.is_hushed() and hushed.fright() == fright

  falling.topple()
  expect not falling.is_startled()
  falling.startle(fright)
  expect falling.is_toppling() == (fright != :poke)
}

// Plays ticks with their head astray, and returns how many it took for them to strain.
fn ticks_to_strain(edit person: Passenger, is_in_heap: Bool) -> Int {
  for tick in 1..=ticks.per_second {
    person.tick(Senses {
      motion: :still,
      sway: 0.0,
      only_side: none,
      inward: none,
      is_head_touching: false,
      is_head_astray: true,
      is_in_heap,
      welcome: :at_ease,
      host_breath_phase: 0.0,
    })

    if person.is_straining { return tick }
  }

  panic("they never strained")
}

test "someone strains once their head has been astray for a second, or 0.4 in the heap" {
  var apart = dozer(), in_heap = dozer()
  expect ticks_to_strain(edit apart, false) == 120 and ticks_to_strain(edit in_heap, true) == 48

  // That time still counts once the heap has ended.
  expect ticks_to_strain(edit in_heap, false) == 120 - 48
}
