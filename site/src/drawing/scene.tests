import test_tabs { BrowserTab, css, wait }
import ../helpers { board, position }
import ../physics/vector { Vector }

with test_tabs

fn attribute(tab: BrowserTab, seat: Int, part: Str, name: Str) -> Text {
  tab.attribute(css("[data-seat='{seat}'] .{part}"), name) else panic("it has no such attribute")
}

// The middle of a head as it's drawn, and its radius.
fn drawn_head(tab: BrowserTab, seat: Int) -> (Vector, F64) {
  (x, y) = position(tab, "[data-seat='{seat}'] .head")
  transform = attribute(tab, seat, "head", "transform").replace(")", "")
  scale = (transform.cut_last('(').1 else "").to_float() else panic("the head has no scale")
  (Vector(x, y), 30.0 * scale)
}

// They're the first and the eighth corner of the torso.
fn drawn_shoulders(tab: BrowserTab, seat: Int) -> List<Vector> {
  numbers = attribute(tab, seat, "torso", "d").words().list().filter_map(word => word.to_float())
  [Vector(numbers[0], numbers[1]), Vector(numbers[14], numbers[15])]
}

test "as they're drawn, heads reach their neighbors' shoulders and never overlap any" {
  set_time_limit(120s)
  tab = board()
  expect attribute(tab, 0, "torso", "stroke-width").to_float() == 40.0
  tab.click("Rock it for me")

  var narrowest = F64.infinity()
  for _ in 0..30 {
    wait(1s)
    shoulders = List.filled_by(7, seat => drawn_shoulders(tab, seat))
    for seat in 0..7 {
      (head, radius) = drawn_head(tab, seat)
      for owner, pair in shoulders {
        gap = min((head - pair[0]).length(), (head - pair[1]).length()) - radius - 20.0
        expect gap > -0.05
        if owner != seat { narrowest = min(narrowest, gap) }
      }
    }
  }

  expect narrowest < 5.0
}

test "the X-ray shows each spine, with muscles as thick as they're strong" {
  tab = board()
  expect tab.count(css(".x-ray")) == 0
  tab.click("X-ray")
  expect tab.count(css(".x-ray")) == 7 and tab.count(css(".joint")) == 35

  // Two of the seven board wide awake.
  wait(200ms)
  expect tab.count(css(".muscles[stroke-width='8']")) == 2
  expect tab.count(css(".face.blank")) == 2
  tab.click("X-ray")
  expect tab.count(css(".x-ray")) == 0
}

test "night falls as the bench falls asleep" {
  set_time_limit(120s)
  tab = board()
  expect tab.attribute(css(".night"), "opacity") == "0"
  tab.click("Rock it for me")
  wait(60s)
  expect tab.attribute(css(".night"), "opacity") == "1"
}

// How many degrees clockwise something has been turned.
fn rotation(tab: BrowserTab, selector: Str) -> F64 {
  transform = tab.attribute(css(selector), "transform") else panic("there's no transform")
  (degrees, _) = (transform.cut_text("rotate(").1 else "").cut(')')
  degrees.to_float() else panic("there's no rotation")
}

test "a head tips the way that it leans, and the X-ray puts it in the same place" {
  tab = board()
  tab.click("X-ray")
  wait(2500ms)
  expect tab.is_visible("Resting on Quinn") and rotation(tab, "[data-seat='0'] .head") > 20.0
  (head, _) = drawn_head(tab, 0)
  expect tab.count(css(".skull[cx='{head.x}'][cy='{head.y}']")) == 1
  for shoulder in drawn_shoulders(tab, 0) {
    expect tab.count(css(".shoulder[cx='{shoulder.x}'][cy='{shoulder.y}']")) == 1
  }
}

test "the straps are left behind when the carriage is pulled" {
  tab = board()
  tab.key_down("right")
  wait(300ms)
  expect rotation(tab, ":not(.strap) + .strap") > 3.0
}
