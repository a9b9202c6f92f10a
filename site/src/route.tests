import test_tabs { BrowserTab, becomes_true, css, in_row, wait }
import ./page_helpers {
  board, can_hush, column, play_on, rock_until_gentle, start_journey, ticket, stop_softly,
  watch_frames,
}

with test_tabs

// On the first train's short bench, Wren is bound for Snorbury, Quinn for Yawnley, Alex for Napford
// and Eden for Dozewell.
const first_stops = "To Snorbury, To Yawnley, To Napford, To Dozewell"

test "no station comes until a journey is started, which brings the same seven back" {
  set_time_limit(300s)
  tab = board()
  boarding = column(tab, ".stage")
  tab.click("Rock it for me")
  for _ in 0..36 {
    wait(5s)
    expect tab.count(css(".route, .hush, .stop, .platform, .mark")) == 0
  }

  expect column(tab, ".advice") == "One breathing heap. Now poke somebody."
  tab.click("Start a journey")
  expect column(tab, "h2") == "Wren, Quinn, Alex, Eden, Pat, Bo, Kiran"
  expect column(tab, ".stage") == boarding and boarding.starts_with("Dozing")
  expect column(tab, ".stop")
    == "To Dozewell, To Dozewell, To Napford, To Napford, To Yawnley, To Yawnley, To Snorbury"
  expect column(tab, ".route .name") == "Yawnley, Napford, Dozewell, Snorbury, Nod End"
}

test "the page warns at 20 seconds, brakes at 22, halts at 25 and says how" {
  set_time_limit(120s)
  tab = start_journey()
  wait(9900ms)
  expect tab.attribute(css(".line"), "style") is some(style) and style.contains("--progress: 7.")
  wait(9900ms)
  expect column(tab, ".advice") == "Rock slowly, so that they sleep through Yawnley."
  wait(400ms)
  expect column(tab, ".advice") == "Brakes coming! Hold ←, or drag left to the mark and hold."
  wait(1600ms)
  expect column(tab, ".advice").starts_with("Brakes coming!")
  wait(400ms)
  expect column(tab, ".advice").starts_with("Braking for Yawnley! Hold ←")
  wait(2600ms)
  expect column(tab, ".advice").starts_with("Braking") and column(tab, ".stop") == first_stops
  wait(400ms)
  expect column(tab, ".advice") == "A hard stop at Yawnley. The doors are open."
  expect tab.texts(css(".ticket"))[1] == "Empty" and column(tab, "h2") == "Wren, Alex, Eden"
  expect tab.count(css(".vacant button")) == 0 and tab.count(css(".ticket button")) == 6
  wait(4s)
  expect column(tab, ".advice") == "A hard stop at Yawnley. Newcomers are getting on."
  wait(4s)
  expect column(tab, "h2") == "Wren, Robin, Alex, Eden"
  expect column(tab, "[aria-current] .name") == "Napford"
}

test "left alone, the gauge says still, every stop is hard and the card says 0 of 6" {
  set_time_limit(300s)
  tab = start_journey()
  expect becomes_true(180s, () => {
    expect column(tab, ".gauge .current") == "still"
    tab.count(css(".result")) == 1
  })

  // Robin and Remy got off too. Those who are left were all bound for the terminus.
  expect column(tab, ".result > *") == "Carried past their stop: 0 of 6, Soft stops: 0 of 5"
  expect column(tab, ".route small") == "hard, hard, hard, hard, hard"
  expect column(tab, ".advice") == "A hard stop at Nod End. It's the end of the line."
  expect column(tab, "h2") == "Amari, Lou, Cleo, Kai"
  expect tab.texts(css(".stop")) == ["To Nod End"; 4]

  wait(5s)
  expect column(tab, ".advice").starts_with("Rock slowly, and see")
  tab.click("Poke Cleo")
  expect tab.is_visible("Poked!") and tab.count(css(".result")) == 1
}

test "holding the left arrow carries sleepers past their stops, and each counts once" {
  set_time_limit(300s)
  tab = start_journey(width: 1280, is_rocked: true)
  stop_softly(tab)
  expect column(tab, ".advice") == "A soft stop at Yawnley. The doors are open."
  expect column(tab, ".score") == "Carried past 0" and tab.count(css(".missed")) == 0
  wait(4200ms)
  expect tab.texts(css(".stop"))[4..6] == ["Missed Yawnley", "Missed Yawnley"]
  expect column(tab, ".score") == "Carried past 2"

  for score in [4, 6, 7] {
    stop_softly(tab)
    wait(4200ms)
    expect column(tab, ".score") == "Carried past {score}"
  }

  stop_softly(tab)
  expect column(tab, ".result > *") == "Carried past their stop: 7 of 7, Soft stops: 5 of 5"
  expect column(tab, ".route small") == "soft, soft, soft, soft, soft"
}

test "with a heap between stations, the advice is to bring it softly into the next" {
  set_time_limit(480s)
  tab = start_journey(width: 1280, frame_rate: 60, is_rocked: true)
  for _ in 0..2 { stop_softly(tab) }
  expect column(tab, ".advice").starts_with("A soft stop at Napford")
  wait(6s)
  expect column(tab, ".advice") == "One breathing heap. Now bring it softly into Dozewell."
}

test "a poke saves a due sleeper two seconds after the halt, but not five" {
  set_time_limit(120s)
  delay = each(2s, 5s)
  tab = start_journey(width: 1280, is_rocked: true)
  stop_softly(tab)
  wait(delay)
  tab.click("Poke Pat")
  wait(10s)
  expect tab.is_visible("Pat") == (delay == 5s)
  expect tab.texts(css(".stop"))[4].starts_with(if delay == 5s { "Missed Yawnley" } else { "To " })
}

fn hush_kiran_on_a_journey() -> BrowserTab {
  tab = start_journey(width: 1280, is_rocked: true)
  expect becomes_true(15s, () => ticket(tab, 6, ".stage") == "Dozing")
  expect column(tab, ".hush") == "Hush ready"
  tab.click("Hush Kiran")
  tab
}

// Returns once the train has left the station.
fn expect_no_hush_until_after(tab: BrowserTab, station: Str) {
  var were_doors_open = false
  expect becomes_true(40s, () => {
    if column(tab, "[aria-current] .name") != station { return true }
    expect column(tab, ".hush") == "Hush used" and not can_hush(tab).has(true)
    if column(tab, ".advice").ends_with("The doors are open.") { were_doors_open = true }
    false
  })

  expect were_doors_open and column(tab, ".hush") == "Hush ready" and can_hush(tab).has(true)
}

test "once the hush is used, every Hush is grayed out until the train leaves Yawnley" {
  set_time_limit(120s)
  expect_no_hush_until_after(hush_kiran_on_a_journey(), "Yawnley")
}

test "a poke undoes a hush, which stays spent until a journey is started" {
  set_time_limit(120s)
  tab = hush_kiran_on_a_journey()
  expect becomes_true(1s, () => ticket(tab, 6, ".stage") == "Sound asleep")
  expect tab.is_visible("Hushed") and tab.count(css(".notes")) == 1
  tab.click("Poke Kiran")
  expect ticket(tab, 6, ".stage") == "Awake"
  expect not tab.is_visible("Hushed") and tab.count(css(".notes")) == 0

  // Rocking takes even the sleepiest more than five seconds a stage.
  wait(5s)
  expect ticket(tab, 6, ".stage") == "Awake" and column(tab, ".hush") == "Hush used"
  expect becomes_true(6s, () => ticket(tab, 6, ".stage") == "Drowsy")
  tab.click("Start a journey")
  expect column(tab, ".hush") == "Hush ready"
}

// Where someone's ticket says that they're bound, how deep they are and what they're doing.
fn status_of(tab: BrowserTab, name: Str) -> Text {
  tab.texts(in_row(name, css(".stop, .stage, .activity"))).join(", ")
}

test "a toppler who has to get off can't be hushed, and one who's going further can" {
  set_time_limit(480s)
  tab = start_journey(train: 1860, width: 1280, frame_rate: 60, is_rocked: true)
  stop_softly(tab)
  expect column(tab, ".advice").starts_with("A soft stop at Yawnley")
  expect becomes_true(1s, () => status_of(tab, "Pat").ends_with("Resting on Quinn"))
  tab.click("Poke Quinn")
  wait(100ms)
  expect not tab.is_visible("Quinn")
  expect status_of(tab, "Charlie") == "To Yawnley, Nodding, Toppling into the gap"
  expect status_of(tab, "Pat") == "To Snorbury, Nodding, Toppling into the gap"
  expect tab.is_enabled("Hush Pat") and tab.is_disabled("Hush Charlie")

  // The poke's start reaches Pat after a third of a second, and would undo a hush.
  wait(300ms)
  expect tab.is_disabled("Hush Charlie") and column(tab, ".hush") == "Hush ready"
  tab.click("Hush Pat")
  wait(1s)
  expect status_of(tab, "Pat") == "To Snorbury, Sound asleep, Hushed"
  expect column(tab, ".hush") == "Hush used"
  expect status_of(tab, "Charlie") == "To Yawnley, Drowsy, Toppling into the gap"
  wait(200ms)
  expect not tab.is_visible("Charlie")
}

test "a hush that's given just before the ride goes still is spent, and Pat still gets off" {
  set_time_limit(480s)
  tab = start_journey(width: 1280, frame_rate: 60, is_rocked: true)
  wait(15s)
  tab.click("Poke Pat")
  while tab.count(css(".urgent")) == 0 { play_on(tab) }
  wait(2s)
  tab.click("Hush Pat")
  while tab.is_visible("Pat") {
    expect ticket(tab, 4, ".stage") is "Awake" | "Drowsy" | "Nodding"
    play_on(tab)
  }

  expect column(tab, ".advice") == "A soft stop at Yawnley. The doors are open."
  expect column(tab, ".hush") == "Hush used"
}

fn hush_a_dozer(tab: BrowserTab) {
  expect becomes_true(20s, () => tab.texts(css(".stage")).has("Dozing"))
  dozer = tab.texts(css(".stage")).find("Dozing") else panic("there was one")
  tab.click("Hush {tab.texts(css("h2"))[dozer]}")
}

test "unused hushes don't add up, and after the halt at Nod End there's no limit" {
  set_time_limit(480s)
  tab = start_journey(width: 1280, is_rocked: true)
  expect becomes_true(80s, () => column(tab, "[aria-current] .name") == "Dozewell")
  hush_a_dozer(tab)
  expect_no_hush_until_after(tab, "Dozewell")

  expect becomes_true(40s, () => column(tab, "[aria-current] .name") == "Nod End")
  hush_a_dozer(tab)
  expect column(tab, ".hush") == "Hush used"
  expect becomes_true(30s, () => tab.count(css(".result")) == 1)
  expect tab.count(css(".hush")) == 0 and can_hush(tab) == [true; 7]
  expect becomes_true(20s, () => tab.texts(css(".stage")).count(stage => stage == "Dozing") >= 2)
  for _ in 0..2 {
    hush_a_dozer(tab)
    wait(200ms)
  }

  expect tab.count(css(".notes")) == 2
}

test "left alone, train 1842's seven seats score 0 of 15, with the hush ready throughout" {
  set_time_limit(480s)
  tab = start_journey(width: 1280)
  while tab.count(css(".result")) == 0 {
    expect column(tab, ".hush") == "Hush ready" and not can_hush(tab).has(true)
    wait(5s)
  }

  expect column(tab, ".result > *") == "Carried past their stop: 0 of 15, Soft stops: 0 of 5"
}

test "using the hush moves nothing, and two whole tickets show on a phone, or seven on a laptop" {
  set_time_limit(120s)
  (width, tickets_in_sight) = each((390, 2), (1280, 7))
  tab = start_journey(width: width)
  rock_until_gentle(tab)
  parts = css(".line, .score, .scene, .ticket")
  before = tab.bounding_boxes(parts)
  tab.click("Hush Wren")
  expect column(tab, ".hush") == "Hush used" and tab.bounding_boxes(parts) == before
  cards = tab.bounding_boxes(css(".ticket"))
  expect cards.count(card => card.y + card.height <= 800.0) == tickets_in_sight
  expect tab.bounding_boxes(css(".ticket button")).all(box => box.y + box.height <= 800.0)
}

test "a journey keeps its train's seats, though the window has changed" {
  tab = board(width: 800)
  tab.resize(1280, 800)
  tab.click("Start a journey")
  watch_frames(2, () => { expect column(tab, ".stop") == first_stops })
}

// On a phone held either way, each part is wholly in the window, and none is over the picture.
fn expect_to_fit_a_phone(tab: BrowserTab, parts: [Str]) {
  for (width, height) in [(844, 390), (390, 800)] {
    tab.resize(width, height)
    expect not tab.overflows_horizontally(css("html"))
    scene = tab.bounding_box(css(".scene"))
    expect scene.y >= 0.0 and scene.y + scene.height <= F64(height) and scene.height > 260.0
    for part in [".gauge", ".advice", ".controls .row"] + parts {
      box = tab.bounding_box(css(part))
      expect box.x >= 0.0 and box.x + box.width <= F64(width)
      expect box.y >= 0.0 and box.y + box.height <= F64(height)
      expect box.x >= scene.x + scene.width
        or box.y >= scene.y + scene.height
        or box.y + box.height <= scene.y
    }
  }
}

test "on a phone, the carriage, route, gauge, advice and buttons show together to the end" {
  set_time_limit(480s)
  tab = board(width: 390)
  expect_to_fit_a_phone(tab, [])
  tab.click("Start a journey")
  expect_to_fit_a_phone(tab, [".route", ".hush", ".score"])
  wait(23s)
  expect_to_fit_a_phone(tab, [".route", ".hush", ".score"])
  wait(140s)
  expect_to_fit_a_phone(tab, [".route", ".result"])
}

test "the picture stays where it is through a warning and a stop" {
  set_time_limit(240s)
  tab = start_journey(width: each(390, 1280))
  before = tab.bounding_box(css(".scene"))
  wait(18s)
  for _ in 0..6 {
    wait(2500ms)
    expect tab.bounding_box(css(".scene")) == before
  }
}
