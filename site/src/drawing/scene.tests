import test_tabs { BrowserTab, becomes_true, css, wait }
import ../page_helpers {
  board, column, play_on, position, rock_by_keys, start_journey, ticket, watch_frames,
}
import ../physics/vector { Vector }

with test_tabs

fn attribute(tab: BrowserTab, seat: Int, part: Str, name: Str) -> Text {
  tab.attribute(css("[data-seat='{seat}'] .{part}"), name) else panic("it has no such attribute")
}

// The middle of a head as it's drawn, and its radius.
fn drawn_head(tab: BrowserTab, seat: Int) -> (Vector, F64) {
  (x, y) = position(tab, "[data-seat='{seat}'] .head")
  transform = attribute(tab, seat, "head", "transform").replace(")", "")
  scale = (transform.cut_last('(').1 else "").to_float() else panic("the head has no scale")
  (Vector(x, y), 30.0 * scale)
}

// They're the first and the eighth corner of the torso.
fn drawn_shoulders(tab: BrowserTab, seat: Int) -> List<Vector> {
  numbers = attribute(tab, seat, "torso", "d").words().list().filter_map(word => word.to_float())
  [Vector(numbers[0], numbers[1]), Vector(numbers[14], numbers[15])]
}

// A head as it's seen from a shoulder, with the space between their edges.
data Bearing { is_own: Bool, offset: Vector, gap: F64 }

fn drawn_bearings(tab: BrowserTab) -> List<Bearing> {
  heads = tab.count(css(".head"))
  shoulders = List.filled_by(heads, seat => drawn_shoulders(tab, seat))
  var bearings = List<Bearing>()
  for seat in 0..heads {
    (head, radius) = drawn_head(tab, seat)
    for owner, pair in shoulders {
      for shoulder in pair {
        offset = head - shoulder
        bearings.push(Bearing {
          is_own: owner == seat,
          offset,
          gap: offset.length() - radius - 20.0,
        })
      }
    }
  }

  bearings
}

// No head is in a shoulder, or on the far side of one from where it was last drawn.
fn expect_clear_picture(tab: BrowserTab, edit last: List<Bearing>) {
  now = drawn_bearings(tab)
  for i, bearing in now {
    expect bearing.gap > -0.05 and bearing.offset.dot(last[i].offset) > 0.0
  }

  last = now
}

test "as they're drawn, heads reach their neighbors' shoulders and never overlap any" {
  set_time_limit(120s)
  tab = board()
  expect attribute(tab, 0, "torso", "stroke-width").to_float() == 40.0
  tab.click("Rock it for me")

  var picture = drawn_bearings(tab), has_reached = false
  watch_frames(300, () => {
    expect_clear_picture(tab, edit picture)
    if picture.any(bearing => not bearing.is_own and bearing.gap < 5.0) { has_reached = true }
  })

  expect has_reached
}

fn board_a_heap(train: Int, window: Int) -> BrowserTab {
  tab = board("/?train={train}", width: window)
  tab.click("Rock it for me")
  expect becomes_true(90s, () => tab.count(css(".dream")) == 1)
  tab.click("Rock it for me")
  tab
}

test "no head is drawn in a shoulder while a poke unravels a heap" {
  set_time_limit(480s)
  (train, window, seat) = each((9, 390, 0), (49, 1000, 2), (1844, 1280, 5))
  tab = board_a_heap(train, window)
  var picture = drawn_bearings(tab)
  tab.set_frame_rate(60)
  tab.click(css(".ticket:nth-child({seat + 1}) button", text: "Poke"))
  watch_frames(180, () => expect_clear_picture(tab, edit picture), frame: 16ms)
  expect tab.count(css(".snore")) == 0
}

test "no head is drawn in a shoulder while rough rocking wakes a heap" {
  set_time_limit(480s)
  (train, window) = each((30, 390), (52, 1000), (1843, 1280))
  tab = board_a_heap(train, window)
  var picture = drawn_bearings(tab)
  tab.set_frame_rate(60)
  rock_by_keys(tab, 12, 15, () => expect_clear_picture(tab, edit picture), frame: 16ms)
  expect tab.texts(css(".gauge .current")) == ["rough"]
  expect tab.texts(css(".stage")).all(stage => stage == "Awake")
}

test "no head is drawn in a shoulder as a newcomer sits down, however the carriage is rocked" {
  set_time_limit(240s)
  frames_each = each(12, 60)
  tab = start_journey()
  wait(29s)
  tab.set_frame_rate(60)
  var picture = List<Bearing>()
  rock_by_keys(tab, 300 / frames_each, frames_each, () => {
    if tab.count(css("[data-seat] .head")) < 4 { return }
    if picture.is_empty() { picture = drawn_bearings(tab) }
    expect_clear_picture(tab, edit picture)
  }, frame: 16ms)

  expect not picture.is_empty() and tab.count(css(".door")) == 0
}

// Whether a head is drawn within 5 units of a neighbor's head, or of the top of their shoulders.
fn is_drawn_touching(tab: BrowserTab, seat: Int, neighbor: Int) -> Bool {
  ((head, radius), (other, other_radius)) = (drawn_head(tab, seat), drawn_head(tab, neighbor))
  shoulders = drawn_shoulders(tab, neighbor)
  across = shoulders[1] - shoulders[0]
  along = ((head - shoulders[0]).dot(across) / across.dot(across)).clamp(0.0, 1.0)
  (head - shoulders[0] - across * along).length() - radius - 20.0 <= 5.0
    or (head - other).length() - radius - other_radius <= 5.0
}

test "Toni's head, which is too heavy for Sasha, doesn't lie on Sasha unnoticed" {
  set_time_limit(480s)
  tab = start_journey(train: 1902, frame_rate: each(60, 30), is_rocked: true)
  var tenths_unnoticed = 0, longest = 0
  while not column(tab, ".advice").starts_with("A soft stop at Napford") {
    play_on(tab)
    is_unnoticed = tab.count(css("[data-seat] .head")) == 4
      and ticket(tab, 2, "h2, .weight") == "Toni, 5.2 kg"
      and ticket(tab, 3, "h2, .patience") == "Sasha, 4.2 kg"
      and not ticket(tab, 3, ".activity").ends_with("Toni")
      and is_drawn_touching(tab, 2, 3)
    tenths_unnoticed = if is_unnoticed { tenths_unnoticed + 1 } else { 0 }
    longest = max(longest, tenths_unnoticed)
  }

  expect 0 < longest < 25
}

// Says how long it's been, in tenths of a second, since each head in a heap was drawn touching the
// neighbor that its ticket names.
fn time_hanging_heads(tab: BrowserTab, edit tenths: List<Int>) {
  if tab.count(css(".dream")) == 0 { return tenths.fill(0) }
  (names, activities) = (tab.texts(css("h2")), tab.texts(css(".activity")))
  for seat, activity in activities {
    host = names.find_where(name => activity == "Resting on {name}") else panic("it's a heap")
    tenths[seat] = if is_drawn_touching(tab, seat, host) { 0 } else { tenths[seat] + 1 }
  }
}

test "Wren's head doesn't hang over Eden for a second, as the heap brakes for Napford" {
  set_time_limit(480s)
  tab = start_journey(train: 2179, frame_rate: 60, is_rocked: true)
  for _ in 0..90 { play_on(tab) }
  tab.click("Hush Alex")
  var tenths_hanging = List.filled(4, 0)
  while not column(tab, ".advice").starts_with("A soft stop at Napford") {
    play_on(tab)
    time_hanging_heads(tab, edit tenths_hanging)
    expect tenths_hanging.all(tenths => tenths < 10)
  }

  expect tab.count(css(".dream")) == 1
    and ticket(tab, 2, "h2, .activity") == "Wren, Resting on Eden"
}

test "Charlie's head isn't off Amari for a second, in a heap that's only rocked" {
  set_time_limit(480s)
  tab = board("/?train=4497", width: 1024, frame_rate: 60)
  tab.click("Rock it for me")
  var tenths_hanging = List.filled(5, 0)
  watch_frames(900, () => {
    time_hanging_heads(tab, edit tenths_hanging)
    expect tenths_hanging.all(tenths => tenths < 10)
  })

  expect tab.count(css(".dream")) == 1
}

test "heads and shoulders are drawn as large as the X-ray's discs" {
  tab = board()
  tab.click("X-ray")
  expect tab.count(css(".head > circle[r='30']")) == 7
  expect tab.count(css(".torso[stroke-width='40']")) == 7
    and tab.count(css(".shoulder[r='20']")) == 14
  for seat in 0..7 {
    (head, radius) = drawn_head(tab, seat)
    skull = tab.attribute(css(".skull[cx='{head.x}']"), "r") else panic("it has no radius")
    expect ((skull.to_float() else 0.0) - radius).abs() < 0.01
  }
}

test "the X-ray shows each spine, with muscles as thick as they're strong" {
  tab = board()
  expect tab.count(css(".x-ray")) == 0
  tab.click("X-ray")
  expect tab.count(css(".x-ray")) == 7 and tab.count(css(".joint")) == 35

  // Two of the seven board wide awake.
  wait(200ms)
  expect tab.count(css(".muscles[stroke-width='8']")) == 2
  expect tab.count(css(".face.blank")) == 2
  tab.click("X-ray")
  expect tab.count(css(".x-ray")) == 0
}

test "the cue to drag shows while the ride is still, unless there's a heap" {
  set_time_limit(480s)
  tab = board(frame_rate: 60)
  expect column(tab, ".cue") == "← drag →"
  tab.click("Rock it for me")
  wait(1s)
  expect tab.count(css(".cue")) == 0
  wait(39s)
  expect column(tab, ".advice") == "All sound asleep. Keep rocking to roll them together."
  wait(10s)
  expect column(tab, ".advice") == "One breathing heap. Now poke somebody."

  tab.click("Rock it for me")
  wait(5s)
  expect column(tab, ".gauge .current") == "still" and tab.count(css(".cue")) == 0
  tab.click("Poke Eden")
  expect column(tab, ".cue") == "← drag →"
}

test "night falls as the bench falls asleep" {
  set_time_limit(120s)
  tab = board()
  expect tab.attribute(css(".night"), "opacity") == "0"
  tab.click("Rock it for me")
  wait(60s)
  expect tab.attribute(css(".night"), "opacity") == "1"
}

// How many degrees clockwise something has been turned.
fn rotation(tab: BrowserTab, selector: Str) -> F64 {
  transform = tab.attribute(css(selector), "transform") else panic("there's no transform")
  (degrees, _) = (transform.cut_text("rotate(").1 else "").cut(')')
  degrees.to_float() else panic("there's no rotation")
}

test "a head tips the way that it leans, and the X-ray puts it in the same place" {
  tab = board()
  tab.click("X-ray")
  wait(2500ms)
  expect tab.is_visible("Resting on Quinn") and rotation(tab, "[data-seat='0'] .head") > 20.0
  (head, _) = drawn_head(tab, 0)
  expect tab.count(css(".skull[cx='{head.x}'][cy='{head.y}']")) == 1
  for shoulder in drawn_shoulders(tab, 0) {
    expect tab.count(css(".shoulder[cx='{shoulder.x}'][cy='{shoulder.y}']")) == 1
  }
}

test "the straps are left behind when the carriage is pulled" {
  tab = board()
  tab.key_down("right")
  wait(300ms)
  expect rotation(tab, ":not(.strap) + .strap") > 3.0
}
