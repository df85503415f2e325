// Leaning by the keys and the buttons.
import test_tabs { css, wait }
import ./helpers {
  comes_to_say, hold_at, mondays_news, on_the_rug, open_game, open_on_touch_screen, seen,
  set_dime_rolling, text_of, while_rolling,
}

with test_tabs

test "leaning right takes the chosen coin over the edge, and the next show begins" {
  tab = open_game()
  tab.press("3")
  tab.press("space")
  tab.key_down("right")
  expect comes_to_say(tab, "The quarter went over the edge.")
  wait(3s)
  expect text_of(tab, ".dock h2") == "Coin 2 of 9 · 7:30 pm · A quiz"
  expect tab.is_visible("Penny") and not tab.is_visible("Quarter")
}

test "holding a lean button circles the coin until it comes to rest" {
  set_time_limit(3m)
  tab = open_game()
  set_dime_rolling(tab)
  tab.hover("Lean left")
  tab.pointer_down()
  expect text_of(tab, ".held") == "Lean left"
  expect comes_to_say(tab, "The dime has come to rest.")

  // The button goes while it's still down, and mustn't lean the next coin.
  wait(3s)
  tab.pointer_up()
  tab.press("space")
  expect tab.is_visible("Lean left") and tab.count(css(".held")) == 0
}

test "letting go of one key leaves the other leaning" {
  tab = open_game()
  tab.press("space")
  tab.key_down("left")
  tab.key_down("d")
  tab.key_up("left")
  expect text_of(tab, ".held") == "Lean right"
}

test "both lean keys at once cancel each other, and outrank the pointer" {
  set_time_limit(3m)
  tab = open_game()
  tab.key_down("left")
  tab.key_down("right")
  hold_at(tab, on_the_rug)
  wait(3s)
  expect seen(tab) == while_rolling(mondays_news)
  expect text_of(tab, ".remark").starts_with("One more deposit")
}

test "with no key held, the pointer on the rug has the nickel over the edge in two seconds" {
  tab = open_game()
  hold_at(tab, on_the_rug)
  wait(2s)
  expect text_of(tab, ".remark").starts_with("The nickel went over the edge.")
}

test "the page fits a phone, and a touch that's canceled stops leaning" {
  tab = open_on_touch_screen(360, 700)
  expect not tab.overflows_horizontally(css("html"))
  tab.tap("Roll")
  wait(1s)
  tab.finger_down("Lean left", 20.0, 20.0)
  expect text_of(tab, ".held") == "Lean left"
  tab.cancel_touch()
  expect tab.count(css(".held")) == 0
}
