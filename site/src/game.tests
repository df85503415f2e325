// When the game stands still.
import test_tabs { css, wait }
import ./helpers { comes_to_say, open_game, text_of }

with test_tabs

test "a pause stops the coin, and forgets a key that's let go meanwhile" {
  tab = open_game()
  tab.press("space")
  tab.key_down("right")
  tab.press("p")
  wait(3s)
  expect text_of(tab, ".remark").starts_with("One more deposit")
  tab.key_up("right")
  tab.click("Carry on")
  expect tab.count(css(".held")) == 0
  tab.key_down("right")
  expect comes_to_say(tab, "The nickel went over the edge.")
}

test "leaving the page pauses a roll, but not a choice" {
  tab = open_game()
  tab.hide()
  tab.show()
  expect not tab.is_visible("Carry on")
  tab.press("space")
  tab.hide()
  tab.show()
  expect tab.is_visible("Carry on")
}

test "leaving the page during a roll doesn't swap the guide for the help" {
  tab = open_game()
  tab.press("space")
  tab.press("g")
  tab.hide()
  tab.show()
  expect tab.is_visible(css(".guide")) and not tab.is_visible("Carry on")
}
