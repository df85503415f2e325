import math { pi }
import ./evening { one_coin_evening }
import ./plane { point }
import ./rule_helpers { waited }
import ./week/monday

// Gran is asleep on the first cushion, and the middle crack is open.
fn the_news() -> Sofa {
  var sofa = Sofa()
  for _ in 0..240 { sofa.shift(monday.lineup.shows[0], move_ticks: 0) }
  sofa
}

test "the dots end in a crack that will take the coin, and not on the rug beyond it" {
  forecast = Forecast(the_news(), Roller(:dime, point(160.0, 85.0), pi / 2.0), 0.0)
  expect forecast.exit is some((:banked(:middle), _))
}

test "the dots end in a pocket" {
  forecast = Forecast(the_news(), Roller(:dime, point(62.0, 70.0), -pi / 2.0), 0.0)
  expect forecast.exit is some((:pocketed(:gran), _))
}

test "the dots go on over a crack that the coin will skip" {
  forecast = Forecast(the_news(), Roller(:dime, point(145.0, 68.0), 0.0), 0.0)
  expect forecast.exit is none and forecast.dots[11].at.x > 180.0
}

// The dots carry a copy of the coin for a second, over a sofa that keeps still.
test "the path that the dots foresee into a sitter's side is the one that the coin takes" {
  var evening = waited(one_coin_evening(1, :quarter), 6)
  evening.launch()
  while evening.roller() is some(roller) and roller.at.x > 70.0 { evening.step(0.0) }

  still = copy evening.sofa
  var foreseen = evening.roller() else panic("the roll ended before it neared the cat")
  for _ in 0..120 {
    still.carry(edit foreseen, 0.0)
    evening.step(0.0)
    expect evening.roller() is some(roller) and (roller.at - foreseen.at).length() < 0.5
  }

  expect foreseen.at == point(56.0, 4.9)
}
