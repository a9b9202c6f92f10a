// What the page's tests share: ways to board a train and play it, and to read what it shows.
import test_tabs { BrowserTab, becomes_true, css, open_blank_tab, wait }

// Ten frames a second is the slowest at which the ride keeps up with the clock.
pub fn board(
  address: Str = "/",
  width: Int = 1280,
  frame_rate: Int = 10,
  has_touch_screen: Bool = false,
  browser: Str = "tab",
) -> BrowserTab {
  tab = open_blank_tab(browser: browser)
  if has_touch_screen { tab.add_touch_screen() }
  tab.resize(width, 800)
  tab.visit(address)
  tab.set_frame_rate(frame_rate)
  tab
}

// Opens a train and sets off at once. If `is_rocked`, Rock it for me is pressed first.
pub fn start_journey(
  train: Int = 1842,
  width: Int = 800,
  frame_rate: Int = 10,
  is_rocked: Bool = false,
) -> BrowserTab {
  tab = board("/?train={train}", width: width, frame_rate: frame_rate)
  if is_rocked { tab.click("Rock it for me") }
  tab.click("Start a journey")
  tab
}

// Plays a tenth of a second, with ← held from each warning until the halt.
pub fn play_on(tab: BrowserTab) {
  was_warned = tab.count(css(".urgent")) == 1
  wait(100ms)
  match (was_warned, tab.count(css(".urgent")) == 1) {
    (false, true) => tab.key_down("left")
    (true, false) => tab.key_up("left")
    else => {}
  }
}

// Plays on until the advice says something, which it has to within a time.
fn play_until(tab: BrowserTab, advice: Str, within: Duration) {
  for _ in 0..within.ms() / 100 {
    play_on(tab)
    if column(tab, ".advice").contains(advice) { return }
  }

  panic("the advice never said {advice}")
}

// Plays on until the next halt.
pub fn stop_softly(tab: BrowserTab) {
  play_until(tab, "Hold ←", 40s)
  play_until(tab, "A soft stop", 6s)
}

pub fn column(tab: BrowserTab, selector: Str) -> Text { tab.texts(css(selector)).join(", ") }

// What one seat's ticket says in some of its parts.
pub fn ticket(tab: BrowserTab, seat: Int, parts: Str) -> Text {
  column(tab, ".ticket:nth-child({seat + 1}) :is({parts})")
}

// For each passenger, whether their Hush can be pressed.
pub fn can_hush(tab: BrowserTab) -> List<Bool> {
  tab.texts(css("h2")).map(name => tab.is_enabled("Hush {name}"))
}

pub fn rock_until_gentle(tab: BrowserTab) {
  tab.click("Rock it for me")
  expect becomes_true(3s, () => column(tab, ".gauge .current") == "gentle")
}

// Reads a transform that begins "translate(X Y)".
pub fn position(tab: BrowserTab, selector: Str) -> (F64, F64) {
  transform = tab.attribute(css(selector), "transform") else panic("there's no transform")
  (inside, _) = (transform.strip_prefix("translate(") else "").cut(')')
  numbers = inside.words().list().filter_map(word => word.to_float())
  (numbers[0], numbers[1])
}

pub fn carriage_x(tab: BrowserTab) -> F64 { position(tab, ".carriage").0 }

// Holds ← and then → in turn, each for `frames_each` frames, and calls `watch` after every frame.
pub fn rock_by_keys(
  tab: BrowserTab,
  turns: Int,
  frames_each: Int,
  watch: fn(),
  frame: Duration = 100ms,
) {
  for turn in 0..turns {
    key = if turn % 2 == 0 { "left" } else { "right" }
    tab.key_down(key)
    watch_frames(frames_each, watch, frame: frame)
    tab.key_up(key)
  }
}

pub fn watch_frames(frames: Int, watch: fn(), frame: Duration = 100ms) {
  for _ in 0..frames {
    wait(frame)
    watch()
  }
}
