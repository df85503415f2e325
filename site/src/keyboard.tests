import test_tabs { BrowserTab }
import ./helpers { comes_to_say, open_game }

with test_tabs

fn tab_to(tab: BrowserTab, button: Str) {
  for _ in 0..12 {
    tab.press("tab")
    if tab.is_focused(button) { return }
  }

  panic("Tab never reached {button}")
}

fn is_pressed(tab: BrowserTab, button: Str) -> Bool {
  tab.attribute(button, "aria-pressed") == "true"
}

// Leans the coin over the front edge, where the sofa says which it was.
fn is_rolling(tab: BrowserTab, coin: Str) -> Bool {
  tab.key_down("right")
  comes_to_say(tab, "The {coin} went over the edge.")
}

test "Space chooses a coin that was reached by Tab, and then rolls it" {
  tab = open_game()
  tab_to(tab, "Quarter")
  tab.press("space")
  expect tab.is_visible("Roll") and is_pressed(tab, "Quarter")
  tab.press("space")
  expect is_rolling(tab, "quarter")
}

test "Space on Mute, reached by Tab, mutes and leaves the nickel on its mark" {
  tab = open_game()
  tab_to(tab, "Mute")
  tab.press("space")
  expect is_pressed(tab, "Mute") and tab.is_visible("Roll") and is_pressed(tab, "Nickel")
}

test "Space still rolls after a click on Quarter and another on Mute" {
  tab = open_game()
  tab.click("Quarter")
  tab.click("Mute")
  tab.press("space")
  expect is_rolling(tab, "quarter") and is_pressed(tab, "Mute")
}
