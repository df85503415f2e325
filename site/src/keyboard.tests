import test_tabs { BrowserTab, css, wait }
import ./helpers {
  Seen, comes_to_say, is_pressed, mondays_news, open_game, seen, text_of, waste_coins,
  while_rolling,
}

with test_tabs

fn tab_to(tab: BrowserTab, button: Str) {
  for _ in 0..12 {
    tab.press("tab")
    if tab.is_focused(button) { return }
  }

  panic("Tab never reached {button}")
}

// Leans the coin over the front edge, where the sofa says which it was.
fn is_rolling(tab: BrowserTab, coin: Str) -> Bool {
  tab.key_down("right")
  comes_to_say(tab, "The {coin} went over the edge.")
}

test "Space chooses a coin that was reached by Tab, and then rolls it" {
  tab = open_game()
  tab_to(tab, "Quarter")
  tab.press("space")
  expect tab.is_visible("Roll") and is_pressed(tab, "Quarter")
  tab.press("space")
  expect is_rolling(tab, "quarter")
}

test "Space on Mute, reached by Tab, mutes and leaves the nickel on its mark" {
  tab = open_game()
  tab_to(tab, "Mute")
  tab.press("space")
  expect is_pressed(tab, "Mute") and tab.is_visible("Roll") and is_pressed(tab, "Nickel")
}

test "Space still rolls after a click on Quarter and another on Mute" {
  tab = open_game()
  tab.click("Quarter")
  tab.click("Mute")
  tab.press("space")
  expect is_rolling(tab, "quarter") and is_pressed(tab, "Mute")
}

fn after_working(button: Str, before: Seen) -> Seen {
  match button {
    "Mute" => Seen { ..before, is_muted: not before.is_muted }
    "TV guide" | "Pause and help" => Seen { ..before, dialogs: 1 }
    _ if button == "Roll" or button == before.chosen => while_rolling(before)
    else => Seen { ..before, chosen: button }
  }
}

const buttons = ["TV guide", "Mute", "Pause and help", "Nickel", "Dime", "Quarter", "Roll"]

test "Space works each button that's reached by Tab, and does nothing else" {
  set_time_limit(3m)
  button = buttons[each(0..buttons.size)]
  tab = open_game()
  expect tab.count(css("button")) == buttons.size
  if each(false, true) { tab.click("Dime") }
  tab_to(tab, button)
  before = seen(tab)
  tab.key_down("space")
  tab.key_repeat("space")
  tab.key_up("space")
  expect seen(tab) == after_working(button, before)
}

test "Space only rolls after a click or a tap on any button, even one that was reached by Tab" {
  set_time_limit(3m)
  button = buttons[each(0..buttons.size - 1)]
  tab = open_game()
  tab_to(tab, button)
  if each(false, true) { tab.tap(button) } else { tab.click(button) }

  // A browser shows the focus once a key is pressed, though nobody has tabbed to it.
  tab.press("escape")
  before = seen(tab)
  tab.press("space")
  expect seen(tab) == while_rolling(before)
}

test "the help gives the focus back to a button as it was reached" {
  is_tabbed = each(false, true)
  tab = open_game()
  if is_tabbed { tab_to(tab, "Mute") } else { tab.click("Nickel") }
  tab.press("p")
  tab.press("tab")
  tab.press_in("Carry on", "space")
  expect seen(tab) == mondays_news
  tab.press("space")
  expect tab.is_visible("Roll") == is_tabbed and is_pressed(tab, "Mute") == is_tabbed
}

test "Space leans the coin for as long as it's held on a lean button" {
  button = each("Lean left", "Lean right")
  tab = open_game()
  tab.press("space")
  tab_to(tab, button)
  tab.key_down("space")
  expect text_of(tab, ".held") == button
  tab.key_up("space")
  expect text_of(tab, ".held") == ""

  // It's let go if the focus moves on.
  tab.key_down("space")
  tab.press("shift+tab")
  expect text_of(tab, ".held") == ""
}

test "Space that's still held when its lean button goes neither rolls nor leans the next coin" {
  tab = open_game()
  tab.press("space")
  tab_to(tab, "Lean right")
  tab.key_down("space")
  expect comes_to_say(tab, "The nickel went over the edge.")
  wait(3s)
  tab.key_repeat("space")
  tab.click("Roll")
  expect tab.is_visible("Lean right") and text_of(tab, ".held") == ""
}

test "Space doesn't lean on a lean button that was clicked" {
  tab = open_game()
  tab.press("space")
  tab.click("Lean right")
  tab.key_down("space")
  expect tab.is_focused("Lean right") and text_of(tab, ".held") == ""
}

test "Space or Enter on Take it back, reached by Tab, takes the roll back and rolls nothing" {
  set_time_limit(3m)
  key = each("space", "enter")
  tab = open_game()
  waste_coins(tab, 1)
  tab_to(tab, "Take it back")
  tab.key_down(key)
  tab.key_repeat(key)
  tab.key_up(key)
  expect text_of(tab, ".dock h2").starts_with("Coin 1 of 9") and is_pressed(tab, "Nickel")
  tab.press("space")
  expect is_rolling(tab, "nickel")
}

test "with two coins left, 2 chooses the second, and 3 does nothing" {
  set_time_limit(5m)
  tab = open_game()
  waste_coins(tab, 7)
  expect seen(tab).coins == "$1|5" and seen(tab).chosen == "Dollar"
  tab.press("2")
  tab.press("3")
  wait(1s)
  expect seen(tab).coins == "$1|5" and seen(tab).chosen == "Nickel" and tab.is_visible("Roll")
}
