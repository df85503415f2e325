import test_tabs { BrowserTab, css, open_blank_tab, wait }
import ./helpers {
  comes_to_say, hold_at, is_pressed, lead_into_crack, open_game, open_on_touch_screen, pixel,
  set_dime_rolling, text_of, waste_coins,
}
import ./rules/plane { point }

with test_tabs

test "the page opens on a green sofa, with three coins to choose from" {
  tab = open_game()
  cloth = pixel(tab, 576.0, 296.0)
  expect cloth.g > cloth.r + 40
  expect text_of(tab, ".dock h2") == "Coin 1 of 9 · 7:00 pm · The news"
  expect text_of(tab, ".choice small") == "steady|nimble|steady"
  expect is_pressed(tab, "Nickel")
}

test "the pointer leads a coin into the crack" {
  set_time_limit(3m)
  tab = open_game()
  lead_into_crack(tab)
  expect text_of(tab, ".remark") == "One nickel, received with thanks."
}

test "leaning right takes the chosen coin over the edge, and the next show begins" {
  tab = open_game()
  tab.press("3")
  tab.press("space")
  tab.key_down("right")
  expect comes_to_say(tab, "The quarter went over the edge.")
  wait(3s)
  expect text_of(tab, ".dock h2") == "Coin 2 of 9 · 7:30 pm · A quiz"
  expect tab.is_visible("Penny") and not tab.is_visible("Quarter")
}

test "holding a lean button circles the coin until it comes to rest" {
  set_time_limit(3m)
  tab = open_game()
  set_dime_rolling(tab)
  tab.hover("Lean left")
  tab.pointer_down()
  expect text_of(tab, ".held") == "Lean left"
  expect comes_to_say(tab, "The dime has come to rest.")

  // The button goes while it's still down, and mustn't lean the next coin.
  wait(3s)
  tab.pointer_up()
  tab.press("space")
  expect tab.is_visible("Lean left") and tab.count(css(".held")) == 0
}

test "letting go of one key leaves the other leaning" {
  tab = open_game()
  tab.press("space")
  tab.key_down("left")
  tab.key_down("d")
  tab.key_up("left")
  expect text_of(tab, ".held") == "Lean right"
}

test "rolling twice spends one coin" {
  tab = open_game()
  tab.double_click("Roll")
  tab.press("space")
  tab.key_down("right")
  expect comes_to_say(tab, "The nickel went over the edge.")
  wait(3s)
  expect tab.is_visible("Dime") and tab.is_visible("Quarter") and tab.is_visible("Penny")
}

test "the page fits a phone, and a touch that's canceled stops leaning" {
  tab = open_on_touch_screen(360, 700)
  expect not tab.overflows_horizontally(css("html"))
  tab.tap("Roll")
  wait(1s)
  tab.finger_down("Lean left", 20.0, 20.0)
  expect text_of(tab, ".held") == "Lean left"
  tab.cancel_touch()
  expect tab.count(css(".held")) == 0
}

test "a finger goes on leading the coin after another has brushed the seat" {
  set_time_limit(3m)
  tab = open_on_touch_screen(1280, 900)
  tab.finger_down(css("canvas"), 400.0, 680.0, finger: 1)
  tab.finger_down(css("canvas"), 900.0, 400.0, finger: 2)
  tab.finger_up(finger: 2)
  wait(2s)
  expect text_of(tab, ".remark").starts_with("The nickel went over the edge.")
}

// Only the finger that stays points over the front edge. The others point at the back.
test "whichever of three fingers stays down is the one that leads the coin" {
  set_time_limit(3m)
  stays = each(1, 2, 3)
  others = [1, 2, 3].filter(finger => finger != stays)
  tab = open_on_touch_screen(1280, 900)
  for finger in 1..=3 {
    y = if finger == stays { 680.0 } else { 380.0 }
    tab.finger_down(css("canvas"), 300.0 + 50.0 * F64(finger), y, finger: finger)
  }

  for finger in if each(false, true) { others.reversed() } else { others } {
    tab.finger_move(css("canvas"), 900.0, 380.0, finger: finger)
    tab.finger_up(finger: finger)
  }

  wait(2s)
  expect text_of(tab, ".remark").starts_with("The nickel went over the edge.")
}

test "Pip grabs a coin that's led through her patch of light" {
  set_time_limit(3m)
  tab = open_game()
  waste_coins(tab, 2)
  wait(4s)
  hold_at(tab, point(700.0, 440.0))
  expect comes_to_say(tab, "Pip grabbed the quarter.")
  expect text_of(tab, ".balance") == "$10.13"
}

test "random clicks and keys don't break the page" {
  set_time_limit(3m)
  tab = open_game()
  tab.run_random_steps(30)
  expect text_of(tab, "h1") == "A Coin Comes to Rest"
}
