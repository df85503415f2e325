import math { tau }
import ./plane { point }

const level = point(0.0, 0.0)

fn start(coin: Coin, speed: Speed = launch_speed) -> Roller { Roller(coin, level, 0.0, speed) }

fn rolled(take roller: Roller, ticks: Int, steer: Lean = 0.0, slope: Point = level) -> Roller {
  for _ in 0..ticks { roller.roll(steer, slope, is_on_crumbs: false) }
  roller
}

test "an upright coin on the level goes straight, and slows" (coin: Coin) {
  roller = rolled(start(coin), 120)
  expect roller.heading == 0.0 and roller.at.y == 0.0
  expect 41.0 < roller.at.x < 43.0 and roller.speed < 42.0
}

test "a coin turns to the side that it's leaned to" (coin: Coin) {
  expect rolled(start(coin), 60, steer: 1.0).at.y > 1.0
  expect rolled(start(coin), 60, steer: -1.0).at.y < -1.0
}

test "small coins are nimble, and large ones hold a line" {
  by_turn = Coin.all.sorted_by(coin => rolled(start(coin), 60, steer: 1.0).heading)
  expect by_turn == [:dollar, :half, :quarter, :nickel, :penny, :dime]
}

test "at half the speed a coin turns twice as fast" {
  expect turn_rate(0.5, 5.0, 29.0) == 1.0 and turn_rate(0.5, 5.0, 14.5) == 2.0
}

test "a slope across its path leans a coin downhill" {
  roller = rolled(start(:penny), 60, slope: point(0.0, 0.2))
  expect roller.lean < -0.2 and roller.at.y < 0.0
}

test "a downhill run saves a wobbling coin, but not a rattling one" {
  downhill = point(-0.3, 0.0)
  wobbling = rolled(start(:quarter, speed: 15.0), 45)
  expect wobbling.wobble > 0.1 and rolled(wobbling, 60, slope: downhill).wobble == 0.0

  rattling = rolled(wobbling, 120)
  expect rattling.is_rattling() and rolled(rattling, 240, slope: downhill).is_flat()
}

test "a coin spirals at least twice around before it lies flat" (coin: Coin) {
  var roller = start(coin)
  while not roller.is_flat() { roller.roll(0.0, level, is_on_crumbs: false) }
  expect roller.heading.abs() > 2.0 * tau
}

test "a scrape slows a coin and tips it away, without turning it" {
  var roller = Roller(:dime, level, -1.0)
  roller.scrape(point(0.0, 1.0), point(0.0, 1.0))
  expect roller.heading == -1.0 and roller.lean > 0.0 and roller.speed < launch_speed
}
