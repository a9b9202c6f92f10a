import test_tabs { BrowserTab, css, wait }
import ./page_helpers { board, carriage_x, column, ticket, watch_frames }

with test_tabs

// Moves the first finger across the picture, whose own units are about two to a pixel.
fn drag_to(tab: BrowserTab, pixels: F64) { tab.finger_move(css(".scene"), 2.0 * pixels, -300.0) }

// Drags 50 pixels to each side and back, once every two seconds, and checks that the carriage
// follows.
fn rock(tab: BrowserTab, swings: Int) {
  for _ in 0..swings {
    for pixels in [50.0, 0.0, -50.0, 0.0] {
      drag_to(tab, pixels)
      wait(500ms)
      expect pixels == 0.0 or carriage_x(tab) / pixels > 1.0
    }
  }
}

fn start_rocking(swings: Int) -> BrowserTab {
  tab = board(width: 390, has_touch_screen: true)
  tab.finger_down(css(".scene"), 0.0, -300.0)
  rock(tab, swings)
  tab
}

fn tap_with_second_finger(tab: BrowserTab, button: Str) {
  tab.finger_down(button, 15.0, 12.0, finger: 2)
  tab.finger_up(finger: 2)
}

test "a second finger hushes and pokes Wren, while the first goes on rocking" {
  set_time_limit(240s)
  tab = start_rocking(3)
  tab.set_frame_rate(60)
  tap_with_second_finger(tab, "Hush Wren")
  expect ticket(tab, 0, ".activity") == "Hushed"
  drag_to(tab, 50.0)
  wait(1s)
  expect ticket(tab, 0, ".stage") == "Sound asleep" and carriage_x(tab) > 50.0

  tap_with_second_finger(tab, "Poke Wren")
  expect ticket(tab, 0, ".stage") == "Awake"
  rock(tab, 1)
}

test "a second finger on a passenger pokes nobody, though a lone one does" {
  set_time_limit(240s)
  tab = board(width: 390, frame_rate: 60, has_touch_screen: true)
  eden = css("[data-seat='3'] .head")
  tab.finger_down(css(".scene"), 0.0, -300.0)
  drag_to(tab, 50.0)
  wait(1s)
  tab.finger_down(eden, 15.0, 15.0, finger: 2)
  tab.finger_up(finger: 2)
  watch_frames(10, () => {
    expect not tab.is_visible("Poked!") and carriage_x(tab) > 50.0
  })

  tab.finger_up()
  expect not tab.is_visible("Poked!")
  tab.tap(eden)
  expect ticket(tab, 3, "h2, .activity") == "Eden, Poked!"
}

fn is_x_ray_on(tab: BrowserTab) -> Bool { tab.count(css(".x-ray")) > 0 }

test "a tap by a second finger turns the X-ray on, and one by a lone finger turns it off" {
  set_time_limit(240s)
  tab = start_rocking(1)
  tap_with_second_finger(tab, "X-ray")
  rock(tab, 1)
  expect is_x_ray_on(tab)
  tab.finger_up()
  wait(1s)
  expect is_x_ray_on(tab)

  tab.tap("X-ray")
  wait(1s)
  expect not is_x_ray_on(tab)
}

// When the finger that drags the carriage is down, compared with the one that taps.
type Overlap = throughout | lands_in_mid_tap | lifts_in_mid_tap | not_at_all

fn grab(tab: BrowserTab) {
  tab.finger_down(css(".scene"), 0.0, -300.0)
  drag_to(tab, -50.0)
}

test "a tap on any button does just what a click does, whatever another finger is doing" {
  set_time_limit(240s)
  overlap = each(Overlap.all)
  tapped = board(width: 390, has_touch_screen: true)
  clicked = board(width: 390, has_touch_screen: true, browser: "other phone")
  for tab in [tapped, clicked] { tab.click("Rock it for me") }
  wait(2s)
  for button in ["Hush Wren", "Poke Quinn"] + tapped.texts(css("button:not(.ticket *)")) {
    before = tapped.screen()
    if overlap is :throughout | :lifts_in_mid_tap { grab(tapped) }
    tapped.finger_down(button, 15.0, 12.0, finger: 2)
    if overlap == :lands_in_mid_tap { tapped.finger_down(css(".scene"), 0.0, -300.0) }
    if overlap != :not_at_all { drag_to(tapped, 50.0) }
    if overlap == :lifts_in_mid_tap { tapped.finger_up() }
    tapped.finger_up(finger: 2)
    if overlap is :throughout | :lands_in_mid_tap { tapped.finger_up() }

    clicked.click(button)
    expect tapped.screen() == clicked.screen() and tapped.screen() != before
  }
}

test "the first finger keeps the carriage, whichever button a second one taps" {
  set_time_limit(240s)
  tab = start_rocking(1)
  for button in tab.texts(css("button:not(.ticket *)")) {
    tap_with_second_finger(tab, button)
    rock(tab, 1)
  }

  expect tab.is_visible("No. 1843")
  tab.finger_up()
  expect tab.count(css(".dragging")) == 0
}

type Slip = slides_off | slides_off_and_back | is_interrupted | only_wobbles

test "a second finger that slides away presses nothing, though it may wobble" {
  set_time_limit(240s)
  slip = each(Slip.all)
  (across, down) = each((-80.0, 0.0), (0.0, -80.0))
  tab = start_rocking(1)
  tab.finger_down("Poke Quinn", 15.0, 12.0, finger: 2)
  reach = if slip is :slides_off | :slides_off_and_back { 1.0 } else { 0.1 }
  tab.finger_move("Poke Quinn", 15.0 + reach * across, 12.0 + reach * down, finger: 2)
  if slip == :slides_off_and_back { tab.finger_move("Poke Quinn", 15.0, 12.0, finger: 2) }
  if slip == :is_interrupted { tab.cancel_touch() } else { tab.finger_up(finger: 2) }
  expect tab.is_visible("Poked!") == (slip == :only_wobbles)
  expect tab.count(css(".dragging")) == if slip == :is_interrupted { 0 } else { 1 }
}

test "a finger that scrolls the page presses nothing, whether or not another is down" {
  set_time_limit(240s)
  is_alone = each(false, true)
  tab = board(width: 390, has_touch_screen: true)
  tab.resize(390, 600)
  top = tab.bounding_box(css("header")).y
  if not is_alone { tab.finger_down(css("h1"), 20.0, 10.0) }
  tab.finger_down("X-ray", 15.0, 12.0, finger: 2)
  tab.finger_move("X-ray", 15.0, -150.0, finger: 2)
  expect not is_alone or tab.bounding_box(css("header")).y < top
  tab.finger_up(finger: 2)
  expect not is_x_ray_on(tab)
}
