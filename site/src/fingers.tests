import test_tabs { BrowserTab, becomes_true, css, wait }
import ./helpers {
  Seen, comes_to_say, is_pressed, mondays_news, open_on_touch_screen, seen, text_of, while_rolling,
}
import ./rules/plane { point }

with test_tabs

// Leads the nickel off the front with the first finger, which stays on the picture.
fn drop_nickel_and_hold_on(tab: BrowserTab) {
  tab.finger_down(css("canvas"), 200.0, 500.0)
  expect comes_to_say(tab, "The nickel went over the edge.")
}

fn tap_with_second_finger(tab: BrowserTab, button: Str) {
  tab.finger_down(button, 15.0, 15.0, finger: 2)
  tab.finger_up(finger: 2)
}

test "a second finger takes the roll back and rolls the dime, which the first finger leads" {
  set_time_limit(3m)
  tab = open_on_touch_screen(390, 800)
  drop_nickel_and_hold_on(tab)
  tap_with_second_finger(tab, "Take it back")
  wait(2s)
  expect text_of(tab, ".dock h2").starts_with("Coin 1 of 9") and is_pressed(tab, "Nickel")
  tap_with_second_finger(tab, "Dime")
  tap_with_second_finger(tab, "Roll")

  // With no lean, it would stay on the seat for longer than this.
  wait(2s)
  expect text_of(tab, ".remark").starts_with("The dime went over the edge.")
  wait(3s)
  expect text_of(tab, ".choice .token") == "5|25|1"
}

test "a second finger mutes once, and opens the help, which stays open" {
  set_time_limit(3m)
  tab = open_on_touch_screen(390, 800)
  tab.finger_down(css("canvas"), 200.0, 300.0)
  tap_with_second_finger(tab, "Mute")
  wait(1s)
  expect is_pressed(tab, "Mute")
  tap_with_second_finger(tab, "Pause and help")
  wait(1s)
  expect tab.is_visible("Carry on")
  tab.finger_up()
  wait(1s)
  expect tab.is_visible("Carry on")
}

// What another finger is doing while one taps.
type Company = nothing | holds_the_seat | rests | slides | arrives | leaves | comes_and_goes

fn tap_in(tab: BrowserTab, company: Company, button: Str) {
  words = css(if tab.count(css("dialog")) > 0 { "dialog:last-of-type h2" } else { "h1" })
  if company is :rests | :slides | :leaves { tab.finger_down(words, 5.0, 5.0) }
  if company == :slides { tab.finger_move(words, 65.0, 5.0) }
  tab.finger_down(button, 15.0, 15.0, finger: 2)
  if company is :arrives | :comes_and_goes { tab.finger_down(words, 5.0, 5.0) }
  if company is :leaves | :comes_and_goes { tab.finger_up() }
  tab.finger_up(finger: 2)
  if company is :rests | :slides | :arrives { tab.finger_up() }
  wait(750ms)
}

const dime_chosen = Seen { ..mondays_news, chosen: "Dime" }
const rolling = while_rolling(mondays_news)

const walk_through: List<(Text, Seen)> = [
  ("Quarter", Seen { ..mondays_news, chosen: "Quarter" }),
  ("Nickel", mondays_news),
  ("Dime", dime_chosen),
  ("Mute", Seen { ..dime_chosen, is_muted: true }),
  ("Mute", dime_chosen),
  ("Roll", rolling),
  ("Take it back", dime_chosen),
  ("Pause and help", Seen { ..dime_chosen, dialogs: 1 }),
  ("Carry on", dime_chosen),
  ("Roll", rolling),
  ("TV guide", Seen { ..rolling, dialogs: 1 }),
  ("Play Monday", Seen { ..rolling, dialogs: 2 }),
  ("Stay", Seen { ..rolling, dialogs: 1 }),
  ("Close", rolling),
]

test "every button answers a tap once, whatever another finger is doing" {
  set_time_limit(5m)
  company = Company.all[each(0..Company.all.size)]
  tab = open_on_touch_screen(390, 800)

  // Just after the page opens, a press on the picture rolls nothing.
  tab.reload()
  if company == :holds_the_seat { tab.finger_down(css("canvas"), 200.0, 500.0) }
  expect tab.count(css("button")) == 7
  for (button, after) in walk_through {
    if button == "Take it back" {
      tab.key_down("right")
      expect comes_to_say(tab, "The dime went over the edge.")
      tab.key_up("right")
    }

    tap_in(tab, company, button)
    expect seen(tab) == after
  }
}

test "a second finger that slides off a button, or is interrupted, doesn't press it" {
  tab = open_on_touch_screen(390, 800)
  tab.finger_down(css("canvas"), 200.0, 300.0)
  tab.finger_down("Mute", 15.0, 15.0, finger: 2)
  if each(true, false) {
    tab.finger_move("Mute", 15.0, 80.0, finger: 2)
    tab.finger_up(finger: 2)
  } else {
    tab.cancel_touch()
  }

  wait(1s)
  expect not is_pressed(tab, "Mute")
}

test "a button answers while a finger stays on a lean button that has gone" {
  set_time_limit(3m)
  tab = open_on_touch_screen(390, 800)
  tab.tap("Roll")
  wait(750ms)
  tab.finger_down("Lean right", 15.0, 15.0)
  expect becomes_true(15s, () => text_of(tab, ".dock h2").starts_with("Coin 2"))
  tap_with_second_finger(tab, "Take it back")
  tab.finger_up()
  wait(1s)
  expect seen(tab) == mondays_news
}

test "a second finger's double tap on Carry on doesn't press the Roll that's under it" {
  tab = open_on_touch_screen(390, 800)
  tab.resize(320, 568)
  roll = tab.bounding_box("Roll")
  tab.finger_down("Nickel", 15.0, 15.0)
  tab.press("p")
  wait(1s)
  carry_on = tab.bounding_box("Carry on")
  spot = point(carry_on.x + carry_on.width - 10.0, carry_on.y + carry_on.height / 2.0)
  tab.finger_down("Carry on", spot.x - carry_on.x, spot.y - carry_on.y, finger: 2)
  tab.finger_up(finger: 2)
  wait(100ms)
  tab.finger_down("Roll", spot.x - roll.x, spot.y - roll.y, finger: 2)
  tab.finger_up(finger: 2)
  wait(500ms)
  expect seen(tab) == mondays_news

  // One that's meant for Roll still rolls it.
  tap_with_second_finger(tab, "Roll")
  expect seen(tab) == rolling
}

test "quick taps on one button, or on two at once, all count" {
  tab = open_on_touch_screen(390, 800)
  tab.finger_down(css("h1"), 5.0, 5.0)
  for _ in 0..2 { tap_with_second_finger(tab, "Mute") }
  expect seen(tab) == mondays_news
  tab.finger_down("Mute", 15.0, 15.0, finger: 3)
  tap_with_second_finger(tab, "Quarter")
  tab.finger_up(finger: 3)
  expect seen(tab) == Seen { ..mondays_news, chosen: "Quarter", is_muted: true }
}
