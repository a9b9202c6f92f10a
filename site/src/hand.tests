import test_tabs { css, wait }
import ./page_helpers { board, carriage_x, rock_by_keys, start_journey, ticket, watch_frames }

with test_tabs

test "the carriage follows a drag, and rolls back when it's let go" {
  set_time_limit(120s)
  tab = board()
  tab.point_at(css(".scene"), 400.0, 40.0)
  tab.pointer_down()
  tab.point_at(css(".scene"), 480.0, 40.0)
  wait(1s)
  expect carriage_x(tab) > 50.0
  tab.point_at(css(".scene"), 320.0, 40.0)
  wait(1s)
  expect carriage_x(tab) < -50.0

  tab.pointer_up()
  tab.point_at(css(".scene"), 500.0, 40.0)
  wait(6s)
  expect carriage_x(tab).abs() < 1.0
}

test "the arrow that was pressed last pulls the carriage" {
  tab = board()
  tab.key_down("left")
  wait(1s)
  expect carriage_x(tab) < -50.0
  tab.key_down("right")
  wait(1s)
  expect carriage_x(tab) > 50.0
  tab.key_up("right")
  wait(1s)
  expect carriage_x(tab) < -50.0
  tab.key_up("left")
  wait(6s)
  expect carriage_x(tab).abs() < 1.0
}

test "an arrow with Ctrl doesn't pull the carriage" {
  tab = board(frame_rate: 60)
  tab.key_down("ctrl")
  tab.key_down("left")
  watch_frames(10, () => { expect carriage_x(tab) == 0.0 })
}

test "an arrow that's held doesn't pull a new carriage" {
  set_time_limit(120s)
  tab = board(frame_rate: 60)
  tab.key_down("left")
  wait(1s)
  expect carriage_x(tab) < -50.0
  tab.click(each("Next train", "Start a journey"))
  wait(2s)
  expect carriage_x(tab) == 0.0
}

// In each of these, a key can be let go without the page being told. A Mac does that while ⌘ is
// down. Leaving the page is tried in test/real_browser.py.
type Distraction = other_tab | context_menu | command_key

test "a key holds nothing once it could have been let go unheard" {
  tab = board()
  tab.key_down(each("left", "right"))
  wait(1s)
  expect carriage_x(tab).abs() > 50.0
  match each(Distraction.all) {
    :other_tab => {
      tab.hide()
      tab.show()
    }
    :context_menu => tab.right_click(css("h1"))
    :command_key => {
      tab.key_down("meta")
      tab.key_up("meta")
    }
  }

  wait(6s)
  expect carriage_x(tab).abs() < 1.0
}

test "the gauge shows automatic rocking as gentle, and hammering the keys as rough" {
  tab = board()
  expect tab.texts(css(".gauge .current")) == ["still"]
  tab.click("Rock it for me")
  wait(3s)
  expect tab.texts(css(".gauge .current")) == ["gentle"]
  tab.click("Rock it for me")
  wait(6s)
  expect tab.texts(css(".gauge .current")) == ["still"]

  rock_by_keys(tab, 8, 2, () => {})
  expect tab.texts(css(".gauge .current")) == ["rough"]
}

test "automatic rocking doesn't wake a dozer on a device that draws two frames a second" {
  tab = board("/?train=1883", width: 800, frame_rate: 2)
  tab.click("Rock it for me")
  wait(20s)
  expect tab.texts(css(".stage"))[1] == "Dozing"
}

// A swing takes 2.5 of the ride's seconds, and a frame plays a tenth of one at most.
test "automatic rocking is gentle, and keeps the ride's time, at any frame rate" {
  set_time_limit(120s)
  rate = each(1, 2, 3, 5, 8, 10, 24, 60)
  tab = board(width: 800, frame_rate: rate)
  tab.click("Rock it for me")

  var path = List<F64>()
  for _ in 0..100 {
    wait(1s / min(rate, 10))
    path.push(carriage_x(tab))
  }

  expect tab.texts(css(".gauge .current")) == ["gentle"]
  var crossings = 0
  for at in 25..100 {
    if (path[at - 1] < 0.0) != (path[at] < 0.0) { crossings += 1 }
  }

  expect crossings == 6
}

test "a click on a passenger pokes them, and nobody else" {
  tab = board()
  tab.click(css("[data-seat='3'] .head"))
  expect tab.count(css(".startled")) == 1 and tab.count(css("[data-seat='3'] .startled")) == 1
}

// A drag with that button is tried in test/real_browser.py.
test "a click of the right button pokes nobody" {
  tab = board(frame_rate: 60)
  tab.right_click(css("[data-seat='3'] .head"))
  wait(100ms)
  expect not tab.is_visible("Poked!") and tab.count(css(".startled")) == 0
  tab.click(css("[data-seat='3'] .head"))
  expect ticket(tab, 3, "h2, .activity") == "Eden, Poked!"
}

test "a drag that starts on a passenger isn't a poke, even if it ends where it began" {
  tab = board()
  tab.point_at(css("[data-seat='3'] .head"), 30.0, 30.0)
  tab.pointer_down()
  tab.point_at(css("[data-seat='3'] .head"), 70.0, 30.0)
  tab.point_at(css("[data-seat='3'] .head"), 30.0, 30.0)
  tab.pointer_up()
  expect tab.count(css(".startled")) == 0

  tab.pointer_down()
  tab.pointer_up()
  expect tab.count(css(".startled")) == 1
}

test "on a phone, a tap that slips by five pixels is still a poke" {
  tab = board(width: 360)
  tab.finger_down(css("[data-seat='3'] .head"), 15.0, 15.0)
  tab.finger_move(css("[data-seat='3'] .head"), 20.0, 15.0)
  tab.finger_up()
  expect tab.count(css("[data-seat='3'] .startled")) == 1
}

test "a press that's dragged straight down and off a passenger isn't a poke" {
  tab = board()
  tab.point_at(css("[data-seat='3'] .head"), 30.0, 30.0)
  tab.pointer_down()
  tab.point_at(css("[data-seat='3'] .head"), 30.0, 330.0)
  tab.pointer_up()
  expect tab.count(css(".startled")) == 0
}

test "a press is a poke if it stays within ten pixels, in any direction and any window" {
  set_time_limit(120s)
  tab = board(width: each(360, 1280))
  (across, down) = each((1.0, 0.0), (0.0, 1.0), (-0.6, -0.8))
  pixels = each(8.0, 12.0)
  head = css("[data-seat='3'] .head")
  tab.point_at(head, 15.0, 15.0)
  tab.pointer_down()
  tab.point_at(head, 15.0 + pixels * across, 15.0 + pixels * down)
  tab.pointer_up()
  expect tab.is_visible("Poked!") == (pixels < 10.0)
}

test "a second finger neither takes the carriage nor drops it" {
  set_time_limit(120s)
  tab = board()
  tab.finger_down(css(".scene"), 400.0, 40.0)
  tab.finger_move(css(".scene"), 500.0, 40.0)
  tab.finger_down(css(".scene"), 100.0, 40.0, finger: 2)
  tab.finger_up(finger: 2)
  wait(2s)
  expect carriage_x(tab) > 50.0
  tab.finger_up()
  wait(6s)
  expect carriage_x(tab).abs() < 1.0
}

test "a touch that turns into a scroll lets go of the carriage, and pokes nobody" {
  tab = board()
  tab.finger_down(css("[data-seat='3'] .head"), 30.0, 30.0)
  expect tab.count(css(".dragging")) == 1
  tab.finger_move(css("[data-seat='3'] .head"), 30.0, 200.0)
  tab.finger_up()
  expect tab.count(css(".dragging")) == 0 and tab.count(css(".startled")) == 0
}

test "a press on one train doesn't poke a passenger on the next" {
  tab = board()
  tab.point_at(css("[data-seat='6'] .head"), 30.0, 30.0)
  tab.pointer_down()
  tab.press_in("Next train", "enter")
  tab.pointer_up()
  expect tab.is_visible("No. 1843") and tab.count(css(".startled")) == 0
}

test "a drag goes on though the passenger that it began on has got off" {
  set_time_limit(240s)
  tab = start_journey(width: 390)
  wait(24s)
  tab.finger_down(css("[data-seat='1'] .head"), 15.0, 15.0)
  tab.finger_move(css("[data-seat='1'] .head"), 60.0, 15.0)
  wait(3s)
  expect tab.count(css("[data-seat='1']")) == 0 and carriage_x(tab) > 50.0
  tab.finger_move(css(".scene"), -200.0, -150.0)
  wait(1s)
  expect carriage_x(tab) < -50.0
  tab.finger_up()
  expect tab.count(css(".dragging")) == 0
}
