// Where the pointer aims, through the page. The dots show the lean that it asks for.
import test_tabs { BrowserTab, css, wait }
import ./helpers { comes_to_say, hold_at, open_game_on, pixel, pixel_for }
import ./picture/camera { on_seat }
import ./rules/day { Day }
import ./rules/evening { Evening }
import ./rules/forecast { Forecast }
import ./rules/plane { point }
import ./rules/rule_helpers { waited }

with test_tabs

// Starts the day with the pointer held on a point of the scene. So early a press rolls nothing.
fn hold_from_the_start(day: Day, window: (Int, Int), at: Point) -> BrowserTab {
  tab = open_game_on(day)
  tab.resize(window.0, window.1, pixel_ratio: 2.0)
  tab.reload()
  spot = pixel_for(tab, Evening(day), at)
  hold_at(tab, spot)
  tab
}

// Whether the picture has each dot of a coin that leans toward this place.
fn leans_toward(tab: BrowserTab, evening: Evening, place: Point) -> Bool {
  coin = evening.upright_coin() else panic("there's no coin on the mark")
  Forecast(evening.sofa, coin, coin.lean_toward(place)).dots[2..].all(dot => {
    at = pixel_for(tab, evening, on_seat(evening.sofa.seat, dot.at))
    pixel(tab, at.x, at.y).r > 150
  })
}

const desktop = (1280, 884)
const phone = (390, 800)

test "a pointer on the cloth in front of Walt leans the coin toward that cloth" {
  set_time_limit(3m)
  (drawn_at, place) =
    each((point(512.0, 619.0), point(120.0, 110.0)), (point(518.0, 544.0), point(120.0, 70.0)))
  tab = hold_from_the_start(:friday, desktop, drawn_at)
  wait(4s)
  evening = waited(Evening(:friday), 4)
  expect leans_toward(tab, evening, place)
  expect not leans_toward(tab, evening, place + point(0.0, 3.0))
}

test "a pointer on the cloth in front of Gran does too, on a desktop and on a phone" {
  set_time_limit(3m)
  tab = hold_from_the_start(:monday, each(desktop, phone), point(265.0, 564.0))
  wait(4s)
  evening = waited(Evening(:monday), 4)
  expect leans_toward(tab, evening, point(40.0, 90.0))
  expect not leans_toward(tab, evening, point(40.0, 91.0))
}

test "a pointer on the rug leads the nickel off the front" {
  set_time_limit(3m)
  tab = hold_from_the_start(:monday, each(desktop, phone), point(265.0, 730.0))
  wait(4s)
  tab.press("space")
  expect comes_to_say(tab, "The nickel went over the edge.")
}

// The warning about savings takes a line of the header, so the picture moves when it goes.
test "a finger that stays still aims at what's under it after the picture has moved" {
  set_time_limit(3m)
  tab = open_game_on(:monday)
  tab.resize(phone.0, phone.1, pixel_ratio: 2.0)
  spot = pixel_for(tab, Evening(:monday), point(265.0, 564.0))
  top = tab.bounding_box(css("canvas")).y
  tab.store(:local, "hoard", "spoiled")
  tab.reload()
  pushed_down = tab.bounding_box(css("canvas")).y - top
  expect pushed_down > 10.0
  tab.finger_down(css("canvas"), spot.x, spot.y - pushed_down)
  tab.store(:local, "hoard", none)
  wait(4s)
  expect leans_toward(tab, waited(Evening(:monday), 4), point(40.0, 90.0))
}
