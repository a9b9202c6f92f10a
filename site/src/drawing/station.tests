import test_tabs { BrowserTab, css, wait }
import ../page_helpers { carriage_x, column, position, start_journey }

with test_tabs

fn winding(tab: BrowserTab) -> List<Text?> {
  [".woods", ".sleepers"].map(part => tab.attribute(css(part), "style"))
}

test "a named platform arrives, the scenery halts and the doors open, until the train leaves" {
  set_time_limit(120s)
  tab = start_journey()
  wait(21500ms)
  expect tab.count(css(".platform")) == 0
  wait(1s)
  expect position(tab, ".platform").0 > 1000.0 and column(tab, ".platform") == "Yawnley"
  expect tab.count(css(".door")) == 0
  moving = winding(tab)

  wait(3s)
  halted = winding(tab)
  expect position(tab, ".platform").0 == 0.0 and tab.count(css(".door")) == 2 and halted != moving
  wait(3s)
  expect winding(tab) == halted and tab.count(css(".on-journey")) == 1

  wait(4s)
  expect position(tab, ".platform").0 < 0.0 and column(tab, ".platform") == "Yawnley"
  expect winding(tab) != halted and tab.count(css(".door")) == 0
  wait(3s)
  expect tab.count(css(".platform")) == 0
}

test "the mark shows from the warning until the halt, and lights up while the carriage is on it" {
  set_time_limit(120s)
  tab = start_journey()
  wait(19800ms)
  expect tab.count(css(".mark")) == 0
  wait(400ms)
  expect tab.count(css(".mark rect[x='-110'][width='70']")) == 1 and tab.count(css(".steady")) == 0
  tab.key_down("left")
  wait(1s)
  expect tab.count(css(".steady")) == 1 and position(tab, ".pointer").0 == carriage_x(tab)
  wait(4s)
  expect tab.count(css(".mark")) == 0
}

test "a finger that drags the carriage to the mark makes a soft stop, and the scenery stands still" {
  set_time_limit(240s)
  tab = start_journey(width: 390)
  wait(20500ms)
  tab.finger_down(css(".scene"), 200.0, 40.0)
  tab.finger_move(css(".scene"), 120.0, 40.0)
  wait(5s)
  tab.finger_up()
  expect column(tab, ".advice").starts_with("A soft stop")
  before = tab.bounding_box(css(".poles"))
  wait(1s)
  expect tab.bounding_box(css(".poles")) == before
}
