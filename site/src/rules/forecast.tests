import math { pi }
import random
import ./coin { Coin }
import ./day { Day }
import ./evening { one_coin_evening }
import ./plane { point }
import ./roll { roll }
import ./rule_helpers { waited }
import ./week/monday

// Gran is asleep on the first cushion, and the middle crack is open.
fn the_news() -> Sofa {
  var sofa = Sofa()
  for _ in 0..240 { sofa.shift(monday.lineup.shows[0], move_ticks: 0) }
  sofa
}

test "the dots end in a crack that will take the coin, and not on the rug beyond it" {
  forecast = Forecast(the_news(), Roller(:dime, point(160.0, 85.0), pi / 2.0), 0.0)
  expect forecast.exit is some((:banked(:middle), _))
}

test "the dots end in a pocket" {
  forecast = Forecast(the_news(), Roller(:dime, point(62.0, 70.0), -pi / 2.0), 0.0)
  expect forecast.exit is some((:pocketed(:gran), _))
}

test "the dots go on over a crack that the coin will skip" {
  forecast = Forecast(the_news(), Roller(:dime, point(145.0, 68.0), 0.0), 0.0)
  expect forecast.exit is none and forecast.dots[11].at.x > 180.0
}

// The dots carry a copy of the coin for a second, over a sofa that keeps still.
test "the path that the dots foresee into a sitter's side is the one that the coin takes" {
  var evening = waited(one_coin_evening(1, :quarter), 6)
  evening.launch()
  while evening.roller() is some(roller) and roller.at.x > 70.0 { evening.step(0.0) }

  still = copy evening.sofa
  var foreseen = evening.roller() else panic("the roll ended before it neared the cat")
  for _ in 0..120 {
    still.carry(edit foreseen, 0.0)
    evening.step(0.0)
    expect evening.roller() is some(roller) and (roller.at - foreseen.at).length() < 0.5
  }

  expect foreseen.at == point(56.0, 4.9)
}

// Plays the game's own tick for a second. Each has a fresh copy of the sofa, so nobody moves.
fn expect_true_forecast(still: Sofa, start: Roller, steer: Lean) {
  forecast = Forecast(still, start, steer)
  var roller = start, passed = List<Roller>(), exit: (Fate, Point)? = none
  for ticks in 1..=120 {
    var sofa = copy still
    fate = roll(edit sofa, edit roller, steer)
    if roller.is_rattling() { break }
    if fate is some(end) {
      exit = (end, roller.at)
      break
    }

    if ticks % 10 == 0 { passed.push(roller) }
  }

  expect forecast.exit == exit and forecast.dots == passed
}

test "from anywhere, the dots follow the coin until it falls or rattles" (day: Day, seed: u64) {
  var rng = random.new(seed)
  start = one_coin_evening(rng.below(day.lineup().shows.size), :dime, day: day)
  sofa = waited(start, 1 + rng.below(6)).sofa
  for _ in 0..20 {
    at = point(7.0 + 306.0 * rng.float(), 45.0 + 75.0 * rng.float())
    speed = 5.0 + 65.0 * rng.float()
    roller = Roller(Coin.all[rng.below(6)], at, 2.0 * pi * rng.float(), speed: speed)
    expect_true_forecast(sofa, roller, 2.0 * rng.float() - 1.0)
  }
}
