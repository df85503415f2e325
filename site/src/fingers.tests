import test_tabs { BrowserTab, css, open_blank_tab, wait }
import ./helpers { comes_to_say, text_of }

with test_tabs

fn open_on_phone() -> BrowserTab {
  tab = open_blank_tab()
  tab.add_touch_screen()
  tab.resize(390, 800)
  tab.visit("/")
  tab.set_frame_rate(4)
  wait(1s)
  tab
}

// Leads the nickel off the front with the first finger, which stays on the picture.
fn drop_nickel_and_hold_on(tab: BrowserTab) {
  tab.finger_down(css("canvas"), 200.0, 500.0)
  expect comes_to_say(tab, "The nickel went over the edge.")
}

fn tap_with_second_finger(tab: BrowserTab, button: Str) {
  tab.finger_down(button, 15.0, 15.0, finger: 2)
  tab.finger_up(finger: 2)
}

fn is_pressed(tab: BrowserTab, button: Str) -> Bool {
  tab.attribute(button, "aria-pressed") == "true"
}

test "a second finger takes the roll back and rolls the dime, which the first finger leads" {
  set_time_limit(3m)
  tab = open_on_phone()
  drop_nickel_and_hold_on(tab)
  tap_with_second_finger(tab, "Take it back")
  wait(2s)
  expect text_of(tab, ".dock h2").starts_with("Coin 1 of 9") and is_pressed(tab, "Nickel")
  tap_with_second_finger(tab, "Dime")
  tap_with_second_finger(tab, "Roll")

  // With no lean, it would stay on the seat for longer than this.
  wait(2s)
  expect text_of(tab, ".remark").starts_with("The dime went over the edge.")
  wait(3s)
  expect text_of(tab, ".choice .token") == "5|25|1"
}

test "a second finger mutes once, and opens the help, which stays open" {
  set_time_limit(3m)
  tab = open_on_phone()
  tab.finger_down(css("canvas"), 200.0, 300.0)
  tap_with_second_finger(tab, "Mute")
  wait(1s)
  expect is_pressed(tab, "Mute")
  tap_with_second_finger(tab, "Pause and help")
  wait(1s)
  expect tab.is_visible("Carry on")
  tab.finger_up()
  wait(1s)
  expect tab.is_visible("Carry on")
}
