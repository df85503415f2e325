// Which pointer leads the coin, and where it aims. The dots show the lean that it asks for.
import test_tabs { BrowserTab, css, wait }
import ./helpers {
  comes_to_say, figures, hold_at, lead_into_crack, on_the_rug, open_game, open_game_on,
  open_on_touch_screen, pixel, pixel_for, text_of, waste_coins,
}
import ./picture/camera { on_seat }
import ./rules/day { Day }
import ./rules/evening { Evening }
import ./rules/forecast { Forecast }
import ./rules/plane { Point, point }
import ./rules/rule_helpers { waited }

with test_tabs

test "the pointer leads a coin into the crack" {
  set_time_limit(3m)
  tab = open_game()
  lead_into_crack(tab)
  expect text_of(tab, ".remark") == "One nickel, received with thanks."
}

// README.md gives this as a first roll.
test "a pointer that's held on the middle of the gold crack banks Monday's nickel, at any moment" {
  set_time_limit(3m)
  (delay, at) =
    each((0s, point(640.0, 505.0)), (4s, point(634.0, 485.0)), (8s, point(648.0, 525.0)))
  tab = open_game()
  wait(delay)
  hold_at(tab, at)
  expect comes_to_say(tab, "One nickel, received with thanks.")
  expect figures(tab) == "$0.05|$10.18"
}

// Starts the day with the pointer held on a point of the scene. So early a press rolls nothing.
fn hold_from_the_start(day: Day, window: (Int, Int), at: Point) -> BrowserTab {
  tab = open_game_on(day)
  tab.resize(window.0, window.1, pixel_ratio: 2.0)
  tab.reload()
  spot = pixel_for(tab, Evening(day), at)
  hold_at(tab, spot)
  tab
}

// Whether the picture has each dot of a coin that leans toward this place.
fn leans_toward(tab: BrowserTab, evening: Evening, place: Point) -> Bool {
  coin = evening.upright_coin() else panic("there's no coin on the mark")
  Forecast(evening.sofa, coin, coin.lean_toward(place)).dots[2..].all(dot => {
    at = pixel_for(tab, evening, on_seat(evening.sofa.seat, dot.at))
    pixel(tab, at.x, at.y).r > 150
  })
}

const desktop = (1280, 884)
const phone = (390, 800)

test "a pointer on the cloth in front of Walt leans the coin toward that cloth" {
  set_time_limit(3m)
  (drawn_at, place) =
    each((point(512.0, 619.0), point(120.0, 110.0)), (point(518.0, 544.0), point(120.0, 70.0)))
  tab = hold_from_the_start(:friday, desktop, drawn_at)
  wait(4s)
  evening = waited(Evening(:friday), 4)
  expect leans_toward(tab, evening, place)
  expect not leans_toward(tab, evening, place + point(0.0, 3.0))
}

test "a pointer on the cloth in front of Gran does too, on a desktop and on a phone" {
  set_time_limit(3m)
  tab = hold_from_the_start(:monday, each(desktop, phone), point(265.0, 564.0))
  wait(4s)
  evening = waited(Evening(:monday), 4)
  expect leans_toward(tab, evening, point(40.0, 90.0))
  expect not leans_toward(tab, evening, point(40.0, 91.0))
}

test "a pointer on the rug leads the nickel off the front" {
  set_time_limit(3m)
  tab = hold_from_the_start(:monday, each(desktop, phone), point(265.0, 730.0))
  wait(4s)
  tab.press("space")
  expect comes_to_say(tab, "The nickel went over the edge.")
}

// The warning about savings takes a line of the header, so the picture moves when it goes.
test "a finger that stays still aims at what's under it after the picture has moved" {
  set_time_limit(3m)
  tab = open_game_on(:monday)
  tab.resize(phone.0, phone.1, pixel_ratio: 2.0)
  spot = pixel_for(tab, Evening(:monday), point(265.0, 564.0))
  top = tab.bounding_box(css("canvas")).y
  tab.store(:local, "hoard", "spoiled")
  tab.reload()
  pushed_down = tab.bounding_box(css("canvas")).y - top
  expect pushed_down > 10.0
  tab.finger_down(css("canvas"), spot.x, spot.y - pushed_down)
  tab.store(:local, "hoard", none)
  wait(4s)
  expect leans_toward(tab, waited(Evening(:monday), 4), point(40.0, 90.0))
}

test "a finger goes on leading the coin after another has brushed the seat" {
  set_time_limit(3m)
  tab = open_on_touch_screen(1280, 900)
  tab.finger_down(css("canvas"), 400.0, 680.0, finger: 1)
  tab.finger_down(css("canvas"), 900.0, 400.0, finger: 2)
  tab.finger_up(finger: 2)
  wait(2s)
  expect text_of(tab, ".remark").starts_with("The nickel went over the edge.")
}

// Only the finger that stays points over the front edge. The others point at the back.
test "whichever of three fingers stays down is the one that leads the coin" {
  set_time_limit(3m)
  stays = each(1, 2, 3)
  others = [1, 2, 3].filter(finger => finger != stays)
  tab = open_on_touch_screen(1280, 900)
  for finger in 1..=3 {
    y = if finger == stays { 680.0 } else { 380.0 }
    tab.finger_down(css("canvas"), 300.0 + 50.0 * F64(finger), y, finger: finger)
  }

  for finger in if each(false, true) { others.reversed() } else { others } {
    tab.finger_move(css("canvas"), 900.0, 380.0, finger: finger)
    tab.finger_up(finger: finger)
  }

  wait(2s)
  expect text_of(tab, ".remark").starts_with("The nickel went over the edge.")
}

test "a pause forgets the pointer" {
  tab = open_game()
  hold_at(tab, point(200.0, 735.0))
  tab.press("p")
  wait(500ms)
  tab.press("escape")
  wait(2s)
  expect text_of(tab, ".remark").starts_with("One more deposit")
}

test "a pointer that's still down as the evening ends doesn't lead the next evening's coin" {
  set_time_limit(5m)
  tab = open_game_on(:thursday)
  waste_coins(tab, 4)
  hold_at(tab, on_the_rug)
  wait(5.5s)
  tab.pointer_up()
  tab.press_in("Thursday again", "enter")
  wait(1s)
  expect leans_toward(tab, waited(Evening(:thursday), 1), point(1000.0, 98.0))
}
