import test_tabs { BrowserTab, becomes_true, css, wait }
import ../page_helpers { column, position, start_journey, stop_softly, watch_frames }

with test_tabs

fn walkers_head(tab: BrowserTab) -> (F64, F64) { position(tab, ".walker .head") }

// Quinn, in the second of four seats, is the only one who's bound for Yawnley.
test "someone stands and walks to the nearer door, and then a newcomer walks in and sits" {
  set_time_limit(120s)
  tab = start_journey()
  wait(21s)
  (_, seated_y) = position(tab, "[data-seat='1'] .head")
  wait(4600ms)
  expect tab.count(css(".walker")) == 1 and tab.count(css("[data-seat='1']")) == 0
  expect walkers_head(tab).1 < seated_y - 60.0 and column(tab, ".walker .remark") == "My stop!"
  wait(1s)
  expect walkers_head(tab).0 < -250.0
  wait(2s)
  expect tab.count(css(".walker")) == 0

  wait(800ms)
  expect walkers_head(tab).0 < -280.0 and tab.texts(css(".ticket"))[1] == "Empty"
  tab.click("X-ray")
  expect tab.count(css(".x-ray")) == 4 and tab.count(css(".skull")) == 3
  wait(2s)
  expect tab.count(css(".walker")) == 0 and tab.count(css(".skull")) == 4
  expect position(tab, "[data-seat='1'] .head").1 > -190.0
    and tab.texts(css(".stage"))[1] == "Awake"
}

test "after a hard stop, those who stand say whether it's their stop, and the rest are jolted" {
  set_time_limit(480s)
  tab = start_journey(width: 1280, frame_rate: 60, is_rocked: true)
  stop_softly(tab)
  expect becomes_true(40s, () => column(tab, ".advice").starts_with("A hard stop at Napford"))
  wait(200ms)

  // From left to right, those on their feet are Alex, Eden, Pat and Bo.
  expect column(tab, ".walker .remark") == "My stop!, My stop!, Too far!, Too far!"
  expect tab.texts(css(".ticket"))[2..6] == ["Empty"; 4]
  expect column(tab, "h2") == "Wren, Quinn, Kiran"
  expect tab.texts(css(".activity")) == ["Jolted by the stop"; 3]
  expect column(tab, ".score") == "Carried past 2"
}

test "a tap on someone who's standing pokes nobody" {
  set_time_limit(120s)
  tab = start_journey()
  wait(25300ms)
  tab.tap(css(".walker .head"))
  wait(100ms)
  expect not tab.is_visible("Poked!")
  tab.tap(css("[data-seat='3'] .head"))
  expect tab.is_visible("Poked!")
}

test "a sleeper is drawn toppling into the gap, and their ticket never rests on it" {
  set_time_limit(120s)
  tab = start_journey(width: 1280, is_rocked: true)
  stop_softly(tab)
  expect tab.texts(css(".stage"))[6] == "Sound asleep" and tab.is_visible("Resting on Bo")
  (_, resting_y) = position(tab, "[data-seat='6'] .head")
  tab.click("Poke Bo")

  var lowest = resting_y
  watch_frames(30, () => {
    expect tab.count(css(".ticket:nth-child(6).vacant")) == 1
    kiran = column(tab, ".ticket:nth-child(7) :is(.stage, .activity)")
    expect not kiran.contains("Resting")
      and (kiran.starts_with("Nodding") or kiran.starts_with("Drowsy"))
    lowest = max(lowest, position(tab, "[data-seat='6'] .head").1)
  })

  expect lowest > resting_y + 30.0
}

test "while a newcomer is walking, either button leaves nothing of the journey behind" {
  set_time_limit(120s)
  button = each("Next train", "Start a journey")
  tab = start_journey(width: 1280, is_rocked: true)
  stop_softly(tab)
  tab.click("Poke Bo")
  expect becomes_true(6s, () => column(tab, ".advice").ends_with("Newcomers are getting on."))
  wait(500ms)
  expect tab.count(css(".walker")) == 1 and column(tab, ".score") == "Carried past 1"

  tab.click(button)
  wait(200ms)
  expect tab.count(css(".walker, .platform, .door, .vacant, .missed")) == 0
  expect tab.count(css(".head")) == 7
  if button == "Next train" {
    expect tab.is_visible("No. 1843") and tab.count(css(".route, .stop, .on-journey")) == 0
  } else {
    expect column(tab, "h2") == "Wren, Quinn, Alex, Eden, Pat, Bo, Kiran"
    expect column(tab, ".score") == "Carried past 0" and tab.count(css(".route .ahead")) == 5
    wait(19500ms)
    expect tab.count(css(".mark")) == 0
    wait(500ms)
    expect tab.count(css(".mark")) == 1
  }
}
