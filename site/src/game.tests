// Taking a roll back, through the page.
import test_tabs { BrowserTab, becomes_true, css, wait }
import ./helpers { comes_to_say, lead_into_crack, open_game, open_game_on, text_of, waste_coins }
import ./picture/camera { Frame, project }
import ./rules/plane { point }

with test_tabs

// The show, the coins to choose from, the chosen one, and the two figures.
fn scene(tab: BrowserTab) -> Text {
  chosen = text_of(tab, ".choice[aria-pressed=true] .token")
  coins = tab.texts(css(".choice .token")).join(" ")
  "{text_of(tab, ".dock h2")} | {coins} ({chosen}) | {tab.texts(css(".figures dd")).join(" ")}"
}

fn is_offered(tab: BrowserTab) -> Bool { text_of(tab, ".take-back") == "Take it back" }

// Leads the chosen coin off the front, and stops within a frame of its drop.
fn drop_coin(tab: BrowserTab, coin: Str) {
  tab.point_at(css("canvas"), 640.0, 735.0)
  tab.pointer_down()
  expect comes_to_say(tab, "The {coin} went over the edge.")
  tab.pointer_up()
}

test "R brings back the quarter, chosen and on its mark, and the sofa forgets the roll" {
  set_time_limit(3m)
  tab = open_game()
  tab.press("3")
  tab.press("r")
  expect text_of(tab, ".remark").starts_with("One more deposit")
  expect not is_offered(tab)
  drop_coin(tab, "quarter")
  expect is_offered(tab)
  tab.press("r")
  wait(3s)
  expect scene(tab) == "Coin 1 of 9 · 7:00 pm · The news | 5 10 25 (25) | $0.00 $10.13"
  expect text_of(tab, ".remark").starts_with("What roll? I have a very short memory")
  tab.press("space")
  expect text_of(tab, ".remark").starts_with("One more deposit")
}

test "R does nothing behind the guide or the help, and works once it has closed" {
  set_time_limit(3m)
  tab = open_game()
  waste_coins(tab, 1)
  tab.press(each("g", "p"))
  tab.press("r")
  tab.press("escape")
  expect scene(tab).starts_with("Coin 2 of 9") and is_offered(tab)
  tab.press("r")
  expect scene(tab).starts_with("Coin 1 of 9")
}

test "the last coin can be taken back, and then there's no ending and no result" {
  set_time_limit(5m)
  tab = open_game()
  waste_coins(tab, 8)
  drop_coin(tab, "nickel")
  wait(1s)
  tab.press("r")
  wait(20s)
  expect scene(tab) == "Coin 9 of 9 · 11:00 pm · The test card | 5 (5) | $0.00 $10.13"
  tab.press("g")
  expect tab.texts(css(".guide td.best"))[0] == "None"
}

test "a double tap or click, long into the next show, takes the dime back and rolls nothing" {
  set_time_limit(3m)
  tab = open_game()
  lead_into_crack(tab)
  wait(3s)
  drop_coin(tab, "dime")
  wait(12.5s)
  expect scene(tab).starts_with("Coin 3 of 9 · 8:00 pm · Cartoons")
  if each(true, false) {
    tab.resize(360, 700)
    (button, canvas) = (tab.bounding_box("Take it back"), tab.bounding_box(css("canvas")))
    tab.tap("Take it back")
    wait(250ms)
    tab.finger_down(css("canvas"), button.x - canvas.x + 30.0, button.y - canvas.y + 20.0)
    tab.finger_up()
  } else {
    tab.double_click("Take it back")
  }

  wait(1s)
  expect scene(tab) == "Coin 2 of 9 · 7:30 pm · A quiz | 10 25 1 (10) | $0.05 $10.18"

  // A press that's meant for the seat still rolls it.
  tab.click(css("canvas"))
  expect not tab.is_visible("Roll")
}

test "the button is clear of the seat and of the notices, on a screen of any shape" {
  set_time_limit(3m)
  tab = open_game_on(:friday)
  drop_coin(tab, "quarter")
  expect becomes_true(15s, () => text_of(tab, ".move").starts_with("Pip"))
  for (width, height) in [(320, 480), (390, 800), (568, 320), (601, 320), (844, 390), (1280, 900)] {
    tab.resize(width, height)
    (button, canvas) = (tab.bounding_box("Take it back"), tab.bounding_box(css("canvas")))
    frame = Frame(point(canvas.width, canvas.height), 0.0)
    foot = frame.to_scene(point(0.0, button.y + button.height - canvas.y))
    expect foot.y < project(point(0.0, 0.0), 0.0).y
    expect button.height >= 44.0 and button.x + button.width <= F64(width)
    expect tab.bounding_boxes(css(".notices p")).all(notice => not notice.overlaps(button))
  }
}
