fn dozer() -> Passenger {
  Passenger(Commuter { ..commuters.on_train(1, 3)[0], boards_as: :dozing }, 0)
}

test "every fright ends a hush, but only a poke ends a fall" {
  fright = each(Fright.all)
  var hushed = dozer(), falling = dozer()
  hushed.hush()
  hushed.startle(fright)
  expect not hushed.is_hushed() and hushed.fright() == fright

  falling.topple()
  expect not falling.is_startled()
  falling.startle(fright)
  expect falling.is_toppling() == (fright != :poke)
}
