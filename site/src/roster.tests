import test_tabs { becomes_true, css, wait }
import ./page_helpers {
  board, can_hush, carriage_x, column, position, rock_by_keys, rock_until_gentle, ticket,
  watch_frames,
}

with test_tabs

test "once the gauge says gentle, a hush sends Wren sound asleep, and leaves Quinn awake" {
  tab = board()
  expect column(tab, ".gauge .current") == "still" and can_hush(tab) == [false; 7]
  rock_until_gentle(tab)
  expect can_hush(tab) == [true; 7] and ticket(tab, 0, ".stage") == "Dozing"
  tab.click("Hush Wren")
  wait(1s)
  expect ticket(tab, 0, "p, dd") == "Sound asleep, Hushed, 4.7 kg, 6.2 kg"
  expect can_hush(tab) == [false][..] + [true; 6] and ticket(tab, 1, ".stage") == "Awake"

  wait(900ms)
  expect tab.count(css(".activity", text: "Hushed")) == 1 and tab.count(css(".note")) == 3
  expect position(tab, ".notes") == position(tab, "[data-seat='0'] .head")
  wait(200ms)
  expect not tab.is_visible("Hushed") and tab.count(css(".note")) == 0
  expect ticket(tab, 0, ".stage") == "Sound asleep"
}

test "without a journey, two dozers can be hushed one after the other" {
  is_hushing = each(false, true)
  tab = board()
  tab.click("Rock it for me")
  wait(9s)
  expect tab.texts(css(".stage"))[4..] == ["Dozing", "Drowsy", "Dozing"]
  if is_hushing {
    tab.click("Hush Pat")
    tab.click("Hush Kiran")
  }

  wait(1s)
  stage = if is_hushing { "Sound asleep" } else { "Dozing" }
  expect tab.texts(css(".stage"))[4..] == [stage, "Drowsy", stage]
}

test "someone who's awake is shown in every stage on the way down" {
  tab = board()
  rock_until_gentle(tab)
  tab.click("Hush Bo")
  var seen: List<Text> = [ticket(tab, 5, ".stage")]
  watch_frames(10, () => {
    if seen.last() != ticket(tab, 5, ".stage") { seen.push(ticket(tab, 5, ".stage")) }
  })

  expect seen == ["Awake", "Drowsy", "Nodding", "Dozing", "Sound asleep"]
}

test "every Hush is grayed out on a rough ride, and in a heap" {
  set_time_limit(120s)
  tab = board(width: 800)
  rock_by_keys(tab, 8, 2, () => {})
  expect column(tab, ".gauge .current") == "rough" and can_hush(tab) == [false; 4]
  tab.click("Rock it for me")
  expect becomes_true(90s, () => tab.count(css(".dream")) == 1)
  expect column(tab, ".gauge .current") == "gentle" and can_hush(tab) == [false; 4]
}

test "a Hush keeps its place when it's grayed out, and the arrows still work after it's pressed" {
  set_time_limit(120s)
  tab = board()
  places = tab.bounding_boxes(css(".ticket button"))
  rock_until_gentle(tab)
  tab.click("Hush Wren")
  tab.click("Rock it for me")
  tab.click("Hush Quinn")
  tab.key_down("right")
  wait(1s)
  expect tab.is_disabled("Hush Quinn") and carriage_x(tab) > 50.0
  expect tab.bounding_boxes(css(".ticket button")) == places
  tab.key_up("right")
  wait(6s)
  expect carriage_x(tab).abs() < 1.0
  tab.key_down("left")
  wait(1s)
  expect carriage_x(tab) < -50.0
}

// Charlie, the longest name, is on this train. The window may have shrunk since it arrived.
test "both buttons fit beside the longest name, and a window 800 pixels high shows every ticket" {
  set_time_limit(120s)
  (width, height, boarded_at) =
    each((1280, 800, 1280), (844, 390, 844), (844, 390, 1280), (390, 800, 390))
  tab = board("/?train=1883", width: boarded_at)
  tab.resize(width, height)
  expect tab.is_visible("Charlie") and not tab.overflows_horizontally(css("html, .ticket, h2"))
  for seat, card in tab.bounding_boxes(css(".ticket")) {
    [name, poke, hush] = tab.bounding_boxes(
      css(".ticket:nth-child({seat + 1}) .heading > *")
    ) else {
      panic("a ticket has a name and two buttons")
    }

    expect name.x + name.width <= poke.x and poke.x + poke.width < hush.x and poke.y == hush.y
    expect hush.x + hush.width < card.x + card.width and hush.width >= 36.0 and hush.height >= 24.0
    expect height < 800 or card.y + card.height <= 800.0
  }
}
