import test_tabs { BrowserTab, becomes_true, css, open_blank_tab, wait }
import ./page_helpers { board, column, rock_by_keys, watch_frames }

with test_tabs

const heap_advice = "One breathing heap. Now poke somebody."
const stage_order: List<Text> = ["Awake", "Drowsy", "Nodding", "Dozing", "Sound asleep"]

// On the first train, the heads weigh 5.1, 5.5, 4.2, 5.2, 5.3, 5.7 and 4.4 kg, and the tempers are
// 1.4, 1.3, 1.9, 3.7, 3.4, 4.3 and 4.0 kg.
test "the tickets give each passenger's stage, weight and patience" {
  tab = board()
  expect column(tab, "h2") == "Wren, Quinn, Alex, Eden, Pat, Bo, Kiran"
  expect column(tab, ".stage") == "Dozing, Awake, Drowsy, Drowsy, Nodding, Awake, Nodding"
  expect tab.count(css(".pips .reached")) == 4 + 1 + 2 + 2 + 3 + 1 + 3
  expect column(tab, ".weight") == "4.0 kg, 0.0 kg, 1.2 kg, 1.5 kg, 3.0 kg, 0.0 kg, 2.5 kg"
  expect column(tab, ".patience") == "3.2 kg, 1.3 kg, 2.2 kg, 4.0 kg, 4.2 kg, 4.3 kg, 4.8 kg"
}

test "each ticket has the color of its passenger's coat" {
  tab = board()
  for seat in 0..7 {
    coat = tab.attribute(css("[data-seat='{seat}'] .torso"), "fill") else panic("it has no color")
    style = tab.attribute(css(".ticket:nth-child({seat + 1})"), "style") else ""
    expect style.contains(coat)
  }
}

test "Quinn has no patience for Wren's head, and shrugs it off" {
  tab = board()
  expect becomes_true(5s, () => tab.is_visible("Stiffening under Wren"))
  expect tab.is_visible("Resting on Quinn") and tab.count(css("[data-seat='1'] .wary")) == 1
  expect becomes_true(3s, () => tab.is_visible("Shrugged off"))
  expect tab.is_visible("Shrugging off Wren") and tab.texts(css(".stage"))[0] == "Nodding"
  expect column(tab, ".remark") == "Sorry!, Ahem!"
}

fn kilograms_shown(tab: BrowserTab, selector: Str) -> List<F64> {
  tab.texts(css(selector)).map(text => text.replace(" kg", "").to_float() else panic("no figure"))
}

// For each ticket, whether it says "Resting on" someone whose own ticket has too little patience.
fn unwelcome_heads(tab: BrowserTab) -> List<Bool> {
  (names, activities) = (tab.texts(css("h2")), tab.texts(css(".activity")))
  (weights, patiences) = (kilograms_shown(tab, ".weight"), kilograms_shown(tab, ".patience"))
  List.filled_by(names.size, seat => {
    names.find_where(name => activities[seat] == "Resting on {name}") is some(host)
      and weights[seat] > patiences[host]
  })
}

// On this ride, Minh's head lifts off Femi for an instant, which mustn't start its wait over.
test "no head that's too heavy rests for more than two and a half seconds, though it bounces" {
  set_time_limit(120s)
  tab = board("/?train=1844")
  var frames_waited = [0; 7], longest = 0
  rock_by_keys(tab, 25, 15, () => {
    for seat, is_unwelcome in unwelcome_heads(tab) {
      frames_waited[seat] = if is_unwelcome { frames_waited[seat] + 1 } else { 0 }
      longest = max(longest, frames_waited[seat])
    }
  })

  expect 23 <= longest <= 25
}

test "Val is too heavy to lean back on Charlie, and so only props Charlie up" {
  tab = board("/?train=1883", width: 800)
  wait(5s)
  expect tab.texts(css(".weight"))[0] == "3.1 kg" and tab.texts(css(".patience"))[1] == "2.8 kg"
  watch_frames(100, () => {
    activities = tab.texts(css(".activity"))
    expect activities[0] is "Propping up Charlie" | "Jerking upright"
    expect activities[1] == "Resting on Val"
  })
}

fn stages_shown(tab: BrowserTab) -> List<Int> {
  tab.texts(css(".stage")).map(label => stage_order.find(label) else panic("that's not a stage"))
}

test "gentle rocking sinks the bench, stage by stage, into a heap that one poke unravels" {
  set_time_limit(120s)
  tab = board()
  tab.click("Rock it for me")
  var before = stages_shown(tab)
  for _ in 0..120 {
    wait(500ms)
    now = stages_shown(tab)
    for seat in 0..7 { expect now[seat] <= before[seat] + 1 }
    before = now
  }

  expect tab.texts(css(".advice")) == [heap_advice] and before == [4; 7]
  expect tab.count(css(".dream")) == 1 and tab.count(css(".snore")) == 7 * 3
  activities = tab.texts(css(".activity"))
  expect activities[..3] == ["Resting on Quinn", "Resting on Alex", "Resting on Eden"]
  expect activities[4..] == ["Resting on Eden", "Resting on Pat", "Resting on Bo"]

  tab.click("Poke Quinn")
  expect stages_shown(tab) == [4, 0, 4, 4, 4, 4, 4] and not tab.is_visible(heap_advice)
  wait(3s)
  expect stages_shown(tab) == [1, 0, 1, 1, 1, 1, 1]
  expect tab.count(css(".dream")) == 0 and tab.count(css(".snore")) == 0
}

// On this ride, the sleepers first come together for only a moment.
test "once the page has announced a heap, it doesn't take that back" {
  set_time_limit(120s)
  tab = board("/?train=122", width: 1000)
  expect tab.count(css(".ticket")) == 5
  tab.click("Rock it for me")
  var is_announced = List<Bool>()
  watch_frames(520, () => is_announced.push(column(tab, ".advice") == heap_advice))
  first = is_announced.find(true) else panic("there was no heap")

  rock_by_keys(tab, 4, 15, () => is_announced.push(column(tab, ".advice") == heap_advice))
  expect not is_announced[first..].has(false)
}

test "the next train has other passengers, whom its address brings back" {
  tab = board()
  first_names = column(tab, "h2")
  tab.click("Next train")
  next_names = column(tab, "h2")
  expect next_names != first_names and tab.is_visible("No. 1843")
  expect tab.address() == "/?train=1843"
  tab.reload()
  expect column(tab, "h2") == next_names
}

test "an odd train number still gets a bench" {
  tab = board("/?train=" + each("teapot", "", "-5", "9223372036854775807", "1e99"))
  expect tab.count(css(".ticket")) == 7
  tab.click("Next train")
  expect tab.count(css(".head")) == 7
}

test "the train after the largest number is No. 1" {
  tab = board("/?train=9223372036854775807", frame_rate: 60)
  tab.click("Next train")
  expect column(tab, "h1 small") == "No. 1" and tab.address() == "/?train=1"
  expect column(tab, "h2") == "Pat, Lou, Noor, Kiran, Quinn, Gwyn, Eden"
}

test "a bench has five seats from a width of 880 pixels, and seven from 1220" {
  (width, names) = each(
    (879, "Wren, Quinn, Alex, Eden"),
    (880, "Wren, Quinn, Alex, Eden, Pat"),
    (1219, "Wren, Quinn, Alex, Eden, Pat"),
    (1220, "Wren, Quinn, Alex, Eden, Pat, Bo, Kiran"),
  )

  expect column(board(width: width), "h2") == names
}

test "a bench keeps its seats in a window that narrows, until the next train" {
  tab = board(width: 1220, frame_rate: 60)
  tab.resize(879, 800)
  wait(1s)
  expect column(tab, "h2") == "Wren, Quinn, Alex, Eden, Pat, Bo, Kiran"
  tab.click("Next train")
  expect tab.count(css(".ticket")) == 4 and tab.count(css(".head")) == 4
}

test "a phone gets a shorter bench, and everything fits" {
  tab = open_blank_tab()
  tab.resize(360, 740)
  tab.visit("/")
  expect tab.count(css(".ticket")) == 4 and tab.count(css(".head")) == 4
  expect not tab.overflows_horizontally(css("html"))
}

test "pressing things at random breaks nothing" {
  set_time_limit(120s)
  board().run_random_steps(40)
}
