import test_tabs { css, wait }
import ./helpers { comes_to_say, open_game, text_of }

with test_tabs

test "the first screen says how to play, until the first roll" {
  tab = open_game()
  expect tab.is_visible(css(".hint"))
  tab.press("space")
  expect not tab.is_visible(css(".hint"))
}

test "the help mentions taking a roll back" {
  tab = open_game()
  tab.press("p")
  expect tab.has_text(css(".help ul"), "Press “Take it back” or R")
}

test "a pause stops the coin, and forgets a key that's let go meanwhile" {
  tab = open_game()
  tab.press("space")
  tab.key_down("right")
  tab.press("p")
  wait(3s)
  expect text_of(tab, ".remark").starts_with("One more deposit")
  tab.key_up("right")
  tab.click("Carry on")
  expect tab.count(css(".held")) == 0
  tab.key_down("right")
  expect comes_to_say(tab, "The nickel went over the edge.")
}

test "a pause forgets the pointer too" {
  tab = open_game()
  tab.point_at(css("canvas"), 200.0, 735.0)
  tab.pointer_down()
  tab.press("p")
  wait(500ms)
  tab.press("escape")
  wait(2s)
  expect text_of(tab, ".remark").starts_with("One more deposit")
}

test "leaving the page pauses a roll, but not a choice" {
  tab = open_game()
  tab.hide()
  tab.show()
  expect not tab.is_visible("Carry on")
  tab.press("space")
  tab.hide()
  tab.show()
  expect tab.is_visible("Carry on")
}

test "keys that are pressed in the help don't reach the game" {
  tab = open_game()
  tab.click("Pause and help")
  tab.press("2")
  tab.press("escape")
  expect not tab.is_visible("Carry on") and tab.attribute("Nickel", "aria-pressed") == "true"
}

// The names of the buttons that can be pressed, which are only the dialog's while it's open.
fn buttons(is_paused: Bool) -> List<Text> {
  if is_paused {
    ["Carry on"]
  } else {
    ["TV guide", "Mute", "Pause and help", "Nickel", "Dime", "Quarter"]
  }
}

test "a double click on any button but Roll leaves the coin on its mark" {
  set_time_limit(3m)
  is_paused = each(false, true)
  tab = open_game()
  for name in buttons(is_paused) {
    if is_paused { tab.press("p") }
    expect tab.count(css(if is_paused { "dialog button" } else { "button:not(.roll)" }))
      == buttons(is_paused).size
    tab.double_click(name)
    wait(1s)
    tab.press("escape")
    expect tab.is_visible("Roll")
  }

  // A press that's meant for the seat still rolls it.
  wait(1s)
  tab.click(css("canvas"))
  expect not tab.is_visible("Roll")
}
