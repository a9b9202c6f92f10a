import test_tabs { css, wait }
import ./helpers { board, carriage_x }

with test_tabs

test "the carriage follows a drag, and rolls back when it's let go" {
  tab = board()
  tab.point_at(css(".scene"), 400.0, 40.0)
  tab.pointer_down()
  tab.point_at(css(".scene"), 480.0, 40.0)
  wait(1s)
  expect carriage_x(tab) > 50.0
  tab.point_at(css(".scene"), 320.0, 40.0)
  wait(1s)
  expect carriage_x(tab) < -50.0

  tab.pointer_up()
  tab.point_at(css(".scene"), 500.0, 40.0)
  wait(6s)
  expect carriage_x(tab).abs() < 1.0
}
