import math { pi }
import ./plane { point }
import ./week/monday

// Gran is asleep on the first cushion, and the middle crack is open.
fn the_news() -> Sofa {
  var sofa = Sofa()
  for _ in 0..240 { sofa.shift(monday.lineup.shows[0]) }
  sofa
}

test "the dots end in a crack that will take the coin, and not on the rug beyond it" {
  forecast = Forecast(the_news(), Roller(:dime, point(160.0, 85.0), pi / 2.0), 0.0)
  expect forecast.exit is some((:banked(:middle), _))
}

test "the dots end in a pocket" {
  forecast = Forecast(the_news(), Roller(:dime, point(62.0, 70.0), -pi / 2.0), 0.0)
  expect forecast.exit is some((:pocketed(:gran), _))
}

test "the dots go on over a crack that the coin will skip" {
  forecast = Forecast(the_news(), Roller(:dime, point(145.0, 68.0), 0.0), 0.0)
  expect forecast.exit is none and forecast.dots[11].at.x > 180.0
}
