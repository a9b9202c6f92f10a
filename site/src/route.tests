import test_tabs { BrowserTab, becomes_true, css, wait }
import ./helpers { board, column, start_journey, stop_softly, watch_frames }

with test_tabs

// On the first train's short bench, Wren is bound for Snorbury, Quinn for Yawnley, Alex for Napford
// and Eden for Dozewell.
const first_stops = "To Snorbury, To Yawnley, To Napford, To Dozewell"

test "no station comes until a journey is started, which brings the same seven back" {
  set_time_limit(300s)
  tab = board()
  boarding = column(tab, ".stage")
  tab.click("Rock it for me")
  for _ in 0..36 {
    wait(5s)
    expect tab.count(css(".route, .stop, .platform, .mark")) == 0
  }

  expect column(tab, ".advice") == "One breathing heap. Now poke somebody."
  tab.click("Start a journey")
  expect column(tab, "h2") == "Wren, Quinn, Alex, Eden, Pat, Bo, Kiran"
  expect column(tab, ".stage") == boarding and boarding.starts_with("Dozing")
  expect column(tab, ".stop")
    == "To Dozewell, To Dozewell, To Napford, To Napford, To Yawnley, To Yawnley, To Snorbury"
  expect column(tab, ".route .name") == "Yawnley, Napford, Dozewell, Snorbury, Nod End"
}

test "the page warns at 20 seconds, brakes at 22, halts at 25 and says how" {
  set_time_limit(120s)
  tab = start_journey()
  wait(9900ms)
  expect tab.attribute(css(".line"), "style") is some(style) and style.contains("--progress: 7.")
  wait(9900ms)
  expect column(tab, ".advice") == "Rock slowly, so that they sleep through Yawnley."
  wait(400ms)
  expect column(tab, ".advice") == "Brakes coming! Hold ←, or drag left to the mark and hold."
  wait(1600ms)
  expect column(tab, ".advice").starts_with("Brakes coming!")
  wait(400ms)
  expect column(tab, ".advice").starts_with("Braking for Yawnley! Hold ←")
  wait(2600ms)
  expect column(tab, ".advice").starts_with("Braking") and column(tab, ".stop") == first_stops
  wait(400ms)
  expect column(tab, ".advice") == "A hard stop at Yawnley. The doors are open."
  expect tab.texts(css(".ticket"))[1] == "Empty" and column(tab, "h2") == "Wren, Alex, Eden"
  wait(4s)
  expect column(tab, ".advice") == "A hard stop at Yawnley. Newcomers are getting on."
  wait(4s)
  expect column(tab, "h2") == "Wren, Robin, Alex, Eden"
  expect column(tab, "[aria-current] .name") == "Napford"
}

test "left alone, the gauge says still, every stop is hard and the card says 0 of 6" {
  set_time_limit(300s)
  tab = start_journey()
  expect becomes_true(180s, () => {
    expect column(tab, ".gauge .current") == "still"
    tab.count(css(".result")) == 1
  })

  // Robin and Remy got off too. Those who are left were all bound for the terminus.
  expect column(tab, ".result > *") == "Carried past their stop: 0 of 6, Soft stops: 0 of 5"
  expect column(tab, ".route small") == "hard, hard, hard, hard, hard"
  expect column(tab, ".advice") == "A hard stop at Nod End. It's the end of the line."
  expect column(tab, "h2") == "Amari, Lou, Cleo, Kai"
  expect tab.texts(css(".stop")) == ["To Nod End"; 4]

  wait(5s)
  expect column(tab, ".advice").starts_with("Rock slowly, and see")
  tab.click("Poke Cleo")
  expect tab.is_visible("Poked!") and tab.count(css(".result")) == 1
}

test "holding the left arrow carries sleepers past their stops, and each counts once" {
  set_time_limit(300s)
  tab = start_journey(width: 1280)
  tab.click("Rock it for me")
  stop_softly(tab)
  expect column(tab, ".advice") == "A soft stop at Yawnley. The doors are open."
  expect column(tab, ".score") == "Carried past 0" and tab.count(css(".missed")) == 0
  wait(4200ms)
  expect tab.texts(css(".stop"))[4..6] == ["Missed Yawnley", "Missed Yawnley"]
  expect column(tab, ".score") == "Carried past 2"

  for score in [4, 6, 7] {
    stop_softly(tab)
    wait(4200ms)
    expect column(tab, ".score") == "Carried past {score}"
  }

  stop_softly(tab)
  expect column(tab, ".result > *") == "Carried past their stop: 7 of 7, Soft stops: 5 of 5"
  expect column(tab, ".route small") == "soft, soft, soft, soft, soft"
}

test "a poke saves a due sleeper two seconds after the halt, but not five" {
  set_time_limit(120s)
  delay = each(2s, 5s)
  tab = start_journey(width: 1280)
  tab.click("Rock it for me")
  stop_softly(tab)
  wait(delay)
  tab.click("Poke Pat")
  wait(10s)
  expect tab.is_visible("Pat") == (delay == 5s)
  expect tab.texts(css(".stop"))[4].starts_with(if delay == 5s { "Missed Yawnley" } else { "To " })
}

test "a journey keeps its train's seats, though the window has changed" {
  tab = board(width: 800)
  tab.resize(1280, 800)
  tab.click("Start a journey")
  watch_frames(2, () => { expect column(tab, ".stop") == first_stops })
}

// On a phone held either way, each part is wholly in the window, and none is over the picture.
fn expect_to_fit_a_phone(tab: BrowserTab, parts: [Str]) {
  for (width, height) in [(844, 390), (390, 800)] {
    tab.resize(width, height)
    expect not tab.overflows_horizontally(css("html"))
    scene = tab.bounding_box(css(".scene"))
    expect scene.y >= 0.0 and scene.y + scene.height <= F64(height) and scene.height > 260.0
    for part in [".gauge", ".advice", ".controls .row"] + parts {
      box = tab.bounding_box(css(part))
      expect box.x >= 0.0 and box.x + box.width <= F64(width)
      expect box.y >= 0.0 and box.y + box.height <= F64(height)
      expect box.x >= scene.x + scene.width
        or box.y >= scene.y + scene.height
        or box.y + box.height <= scene.y
    }
  }
}

test "on a phone, the carriage, route, gauge, advice and buttons show together to the end" {
  set_time_limit(480s)
  tab = board(width: 390)
  expect_to_fit_a_phone(tab, [])
  tab.click("Start a journey")
  expect_to_fit_a_phone(tab, [".route", ".score"])
  wait(23s)
  expect_to_fit_a_phone(tab, [".route", ".score"])
  wait(140s)
  expect_to_fit_a_phone(tab, [".route", ".result"])
}

test "the picture stays where it is through a warning and a stop" {
  set_time_limit(240s)
  tab = start_journey(width: each(390, 1280))
  before = tab.bounding_box(css(".scene"))
  wait(18s)
  for _ in 0..6 {
    wait(2500ms)
    expect tab.bounding_box(css(".scene")) == before
  }
}
