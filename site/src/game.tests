// Taking a roll back, through the page.
import test_tabs { BrowserTab, css, wait }
import ./helpers { comes_to_say, open_game, text_of, waste_coins }

with test_tabs

// The show, the coins to choose from, the chosen one, and the two figures.
fn scene(tab: BrowserTab) -> Text {
  chosen = text_of(tab, ".choice[aria-pressed=true] .token")
  coins = tab.texts(css(".choice .token")).join(" ")
  "{text_of(tab, ".dock h2")} | {coins} ({chosen}) | {tab.texts(css(".figures dd")).join(" ")}"
}

// Leads the chosen coin off the front, and stops within a frame of its drop.
fn drop_coin(tab: BrowserTab, coin: Str) {
  tab.point_at(css("canvas"), 640.0, 735.0)
  tab.pointer_down()
  expect comes_to_say(tab, "The {coin} went over the edge.")
  tab.pointer_up()
}

test "R brings back the quarter, chosen and on its mark, and the sofa forgets the roll" {
  set_time_limit(3m)
  tab = open_game()
  tab.press("3")
  tab.press("r")
  expect text_of(tab, ".remark").starts_with("One more deposit")
  drop_coin(tab, "quarter")
  tab.press("r")
  wait(3s)
  expect scene(tab) == "Coin 1 of 9 · 7:00 pm · The news | 5 10 25 (25) | $0.00 $10.13"
  expect text_of(tab, ".remark").starts_with("What roll? I have a very short memory")
  tab.press("space")
  expect text_of(tab, ".remark").starts_with("One more deposit")
}

test "R does nothing behind the guide or the help, and works once it has closed" {
  set_time_limit(3m)
  tab = open_game()
  waste_coins(tab, 1)
  tab.press(each("g", "p"))
  tab.press("r")
  tab.press("escape")
  expect scene(tab).starts_with("Coin 2 of 9")
  tab.press("r")
  expect scene(tab).starts_with("Coin 1 of 9")
}

test "the last coin can be taken back, and then there's no ending and no result" {
  set_time_limit(5m)
  tab = open_game()
  waste_coins(tab, 8)
  drop_coin(tab, "nickel")
  wait(1s)
  tab.press("r")
  wait(20s)
  expect scene(tab) == "Coin 9 of 9 · 11:00 pm · The test card | 5 (5) | $0.00 $10.13"
  tab.press("g")
  expect tab.texts(css(".guide td.best"))[0] == "None"
}
