// The second half of a double click or tap never spends a coin.
import test_tabs { css, wait }
import ./helpers {
  Seen, comes_to_say, drop_coin, finish_with_a_nickel, hold_at, lead_into_crack, mondays_quiz,
  on_the_rug, open_game, seen, text_of, waste_coins,
}

with test_tabs

test "rolling twice spends one coin" {
  tab = open_game()
  tab.double_click("Roll")
  tab.press("space")
  tab.key_down("right")
  expect comes_to_say(tab, "The nickel went over the edge.")
  wait(3s)
  expect tab.is_visible("Dime") and tab.is_visible("Quarter") and tab.is_visible("Penny")
}

// The names of the buttons that can be pressed, which are only the dialog's while it's open.
fn buttons(is_paused: Bool) -> List<Text> {
  if is_paused {
    ["Carry on"]
  } else {
    ["TV guide", "Mute", "Pause and help", "Nickel", "Dime", "Quarter"]
  }
}

test "a double click on any button but Roll leaves the coin on its mark" {
  set_time_limit(3m)
  is_paused = each(false, true)
  tab = open_game()
  for name in buttons(is_paused) {
    if is_paused { tab.press("p") }
    expect tab.count(css(if is_paused { "dialog button" } else { "button:not(.roll)" }))
      == buttons(is_paused).size
    tab.double_click(name)
    wait(1s)
    tab.press("escape")
    expect tab.is_visible("Roll")
  }

  // A press that's meant for the seat still rolls it.
  wait(1s)
  tab.click(css("canvas"))
  expect not tab.is_visible("Roll")
}

test "a double tap or click, long into the next show, takes the dime back and rolls nothing" {
  set_time_limit(3m)
  tab = open_game()
  lead_into_crack(tab)
  wait(3s)
  drop_coin(tab, "dime")
  wait(12.5s)
  expect seen(tab).show == "Coin 3 of 9 · 8:00 pm · Cartoons"
  if each(true, false) {
    tab.resize(360, 700)
    (button, canvas) = (tab.bounding_box("Take it back"), tab.bounding_box(css("canvas")))
    tab.tap("Take it back")
    wait(250ms)
    tab.finger_down(css("canvas"), button.x - canvas.x + 30.0, button.y - canvas.y + 20.0)
    tab.finger_up()
  } else {
    tab.double_click("Take it back")
  }

  wait(1s)
  expect seen(tab) == Seen { ..mondays_quiz, figures: "$0.05|$10.18" }

  // A press that's meant for the seat still rolls it.
  tab.click(css("canvas"))
  expect not tab.is_visible("Roll")
}

test "a double click on Monday again doesn't roll its first coin" {
  set_time_limit(5m)
  tab = open_game()
  finish_with_a_nickel(tab)
  tab.double_click("Monday again")
  wait(1s)
  expect text_of(tab, ".dock h2").starts_with("Coin 1 of 9") and tab.is_visible("Roll")
}

test "the seat takes no press for half a second after it appears or a click uncovers it" {
  set_time_limit(3m)
  (step, time) = (each("reload", "Carry on", "Take it back"), each(450ms, 550ms))
  tab = open_game()
  if step == "Carry on" { tab.press("p") }
  if step == "Take it back" { waste_coins(tab, 1) }
  if step == "reload" { tab.reload() } else { tab.click(step) }
  wait(time)
  hold_at(tab, on_the_rug)
  expect tab.is_visible("Roll") == (time < 500ms)
}
