fn upright(x: Int) -> Outline {
  Outline {
    head: Disc { x, y: -6000, radius: 3000 },
    left_shoulder: Disc { x: x - 4000, y: 0, radius: 2000 },
    right_shoulder: Disc { x: x + 4000, y: 0, radius: 2000 },
  }
}

fn with_head_at(x: Int, y: Int) -> Outline {
  Outline { ..upright(0), head: Disc { x, y, radius: 3000 } }
}

test "a row can't start with a head in a shoulder" {
  expect Row([upright(0), upright(14_000)]) is not none
  expect Row([with_head_at(9000, -3000), upright(14_000)]) is none
}

test "a head may touch a neighbor's shoulder, but go no further" {
  var row = Row([with_head_at(7000, -4500), upright(14_000)]) else panic("they fit")
  expect row.try_move(0, with_head_at(7000, -4000))
  expect not row.try_move(0, with_head_at(7001, -4000))
  expect row.outlines[0] == with_head_at(7000, -4000)
}

test "a shoulder can't be pushed into a head" {
  var row = Row([with_head_at(7000, -4000), upright(14_000)]) else panic("they fit")
  expect not row.try_move(1, upright(13_999))
  expect row.try_move(1, upright(14_001))
}

test "a head can't sink into its own shoulder" {
  var row = Row([with_head_at(-4000, -5000)]) else panic("it fits")
  expect not row.try_move(0, with_head_at(-4000, -4999))
}

test "a head can't jump to the free space beyond a shoulder" {
  var row = Row([with_head_at(4000, -5000)]) else panic("it fits")
  expect not row.try_move(0, with_head_at(4000, 5000))
}

test "no move changes the size of a head or a shoulder" {
  var row = Row([upright(0)]) else panic("it fits")
  var resized = upright(0)
  change = each(-1, 1)
  match each(0..3) {
    0 => resized.head.radius += change
    1 => resized.left_shoulder.radius += change
    else => resized.right_shoulder.radius += change
  }

  expect not row.try_move(0, resized)
}

test "nobody steps into a seat that's taken, or into a head, and nobody moves in an empty one" {
  var row = Row([with_head_at(7000, -4000), upright(14_000)]) else panic("they fit")
  expect not row.try_enter(1, upright(14_000))
  row.leave(1)
  expect not row.try_move(1, upright(14_000))
  expect not row.try_enter(1, upright(13_999))
  expect row.try_enter(1, upright(14_000)) and row.outlines[1] == upright(14_000)
}
