import test_tabs { css }
import ./helpers { is_pressed, open_game }

with test_tabs

test "the help mentions taking a roll back" {
  tab = open_game()
  tab.press("p")
  expect tab.has_text(css(".help ul"), "Press “Take it back” or R")
}

test "keys that are pressed in the help don't reach the game" {
  tab = open_game()
  tab.click("Pause and help")
  tab.press("2")
  tab.press("escape")
  expect not tab.is_visible("Carry on") and is_pressed(tab, "Nickel")
}
