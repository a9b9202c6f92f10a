import test_tabs { BrowserTab, css, open_tab }

// Ten frames a second is the slowest at which the ride keeps up with the clock.
pub fn board(address: Str = "/") -> BrowserTab {
  tab = open_tab(address)
  tab.set_frame_rate(10)
  tab
}

// Reads a transform that begins "translate(X Y)".
pub fn position(tab: BrowserTab, selector: Str) -> (F64, F64) {
  transform = tab.attribute(css(selector), "transform") else panic("there's no transform")
  (inside, _) = (transform.strip_prefix("translate(") else "").cut(')')
  numbers = inside.words().list().filter_map(word => word.to_float())
  (numbers[0], numbers[1])
}

pub fn carriage_x(tab: BrowserTab) -> F64 { position(tab, ".carriage").0 }
