import test_tabs { BrowserTab, css, open_blank_tab, wait }
import ./helpers { carriage_x, column, ticket }

with test_tabs

fn board_by_phone() -> BrowserTab {
  tab = open_blank_tab()
  tab.add_touch_screen()
  tab.resize(390, 800)
  tab.visit("/?train=1842")
  tab.set_frame_rate(10)
  tab
}

// Moves the first finger across the picture, whose own units are about two to a pixel.
fn drag_to(tab: BrowserTab, pixels: F64) { tab.finger_move(css(".scene"), 2.0 * pixels, -300.0) }

// Drags 50 pixels to each side and back, once every two seconds, and checks that the carriage
// follows.
fn rock(tab: BrowserTab, swings: Int) {
  for _ in 0..swings {
    for pixels in [50.0, 0.0, -50.0, 0.0] {
      drag_to(tab, pixels)
      wait(500ms)
      expect pixels == 0.0 or carriage_x(tab) / pixels > 1.0
    }
  }
}

fn start_rocking(swings: Int) -> BrowserTab {
  tab = board_by_phone()
  tab.finger_down(css(".scene"), 0.0, -300.0)
  rock(tab, swings)
  tab
}

fn tap_with_second_finger(tab: BrowserTab, button: Str) {
  tab.finger_down(button, 15.0, 12.0, finger: 2)
  tab.finger_up(finger: 2)
}

test "a second finger hushes and pokes Wren, while the first goes on rocking" {
  set_time_limit(240s)
  tab = start_rocking(3)
  tab.set_frame_rate(60)
  tap_with_second_finger(tab, "Hush Wren")
  expect ticket(tab, 0, ".activity") == "Hushed"
  drag_to(tab, 50.0)
  wait(1s)
  expect ticket(tab, 0, ".stage") == "Sound asleep" and carriage_x(tab) > 50.0

  tap_with_second_finger(tab, "Poke Wren")
  expect ticket(tab, 0, ".stage") == "Awake"
  rock(tab, 1)
}

fn is_x_ray_on(tab: BrowserTab) -> Bool { tab.count(css(".x-ray")) > 0 }

test "a tap by a second finger turns the X-ray on, and one by a lone finger turns it off" {
  set_time_limit(240s)
  tab = start_rocking(1)
  tap_with_second_finger(tab, "X-ray")
  rock(tab, 1)
  expect is_x_ray_on(tab)
  tab.finger_up()
  wait(1s)
  expect is_x_ray_on(tab)

  tab.tap("X-ray")
  wait(1s)
  expect not is_x_ray_on(tab)
}
