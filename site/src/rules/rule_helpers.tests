// The steps that tests of the rules share. The evenings that they start from are in evening.fakes.
import ./character { Character }
import ./coin { Coin }
import ./evening { Evening }
import ./fate { Fate, Outcome }
import ./flat_coin { FlatCoin }
import ./plane { Point, point }
import ./sitter { Sitter }
import ./sofa { Sofa }
import ./turning { Lean }

// A place that's far past the seat's front edge.
pub const the_rug = point(160.0, 400.0)

pub fn outcome(coin: Coin, fate: Fate) -> Outcome {
  Outcome { coin, fate, at: point(0.0, 0.0), clock: 0.0, rolled_in: 0 }
}

// These two are coins from the first show's roll.
pub fn lying(coin: Coin, at: Point) -> FlatCoin { FlatCoin { coin, at, rolled_in: 0 } }

pub fn sliding(coin: Coin, at: Point, velocity: Point) -> FlatCoin {
  FlatCoin { coin, at, velocity, rolled_in: 0 }
}

pub fn waited(take evening: Evening, seconds: Int) -> Evening {
  for _ in 0..seconds * 120 { evening.step(0.0) }
  evening
}

// Rolls the chosen coin toward each place in turn, as a player does with the pointer. With no
// places, it has no lean.
pub fn roll_along(edit evening: Evening, route: [Point]) {
  evening.launch()
  var next = 0
  while evening.roller() is some(roller) {
    if next + 1 < route.size and (route[next] - roller.at).length() < 12.0 { next += 1 }
    evening.step(route.get(next).map(place => roller.lean_toward(place)) else 0.0)
  }
}

pub fn play_on_to_next_show(edit evening: Evening) {
  while evening.phase is :interval(_, _, _) { evening.step(0.0) }
}

pub fn ticks_until_over(edit evening: Evening) -> Int {
  var ticks = 0
  while evening.phase is not :over {
    evening.step(0.0)
    ticks += 1
  }

  ticks
}

pub fn walt_in(evening: Evening) -> Sitter { evening.sofa.sitters[Int(Character.walt)] }

// Every coin that has been rolled, and where it is or where it left the seat.
pub fn places(evening: Evening) -> List<(Coin, Point)> {
  var found = evening.flat_coins.map(flat => (flat.coin, flat.at))
  if evening.roller() is some(roller) { found.push((roller.coin, roller.at)) }
  found + evening.outcomes.map(outcome => (outcome.coin, outcome.at))
}

// This has the measurements written out, so that it doesn't share a mistake with the sofa's.
pub fn is_clear(sofa: Sofa, coin: Coin, at: Point) -> Bool {
  coin.radius <= at.x <= 320.0 - coin.radius
    and coin.radius <= at.y
    and sofa.sitters.all(sitter => {
      half_width = sitter.seated * if sitter.who == :cat { 16.0 } else { 22.0 }
      offset = point(at.x - 40.0 - 80.0 * F64(sitter.cushion), max(at.y - 20.0, 0.0))
      offset.length() >= half_width - 1e-6
    })
}

// Plays one tick, in which no coin may jump, or end up inside anything.
pub fn step_smoothly(edit evening: Evening, steer: Lean) {
  before = places(evening)
  evening.step(steer)
  for (coin, at) in places(evening) {
    expect before.any(((other, from)) => other == coin and (at - from).length() <= 2.0)
  }

  if evening.roller() is some(roller) { expect is_clear(evening.sofa, roller.coin, roller.at) }
  for flat in evening.flat_coins { expect is_clear(evening.sofa, flat.coin, flat.at) }
}

// Plays a roll to its end, with the pointer held on a place or with no lean, and returns its path.
pub fn roll_smoothly(edit evening: Evening, pointer: Point?) -> List<Point> {
  evening.launch()
  var path = List<Point>()
  while evening.roller() is some(roller) {
    expect roller.seconds < 45.0
    path.push(roller.at)
    step_smoothly(edit evening, pointer.map(place => roller.lean_toward(place)) else 0.0)
  }

  path
}

// Places from the middle of a cushion's back: on a spine, at its end, a hair off it, and well off.
pub const acrosses = [0.0, 1e-9, -0.1, 5.0, -15.0]
pub const forwards = [5.7, 12.0, 20.0, 20.1, 35.0]

// `slid` says whether a coin was sliding as each tick ended, from the one that ended the last roll.
// `due` is the tick that's 2.4 seconds after that one.
fn tick_to_end_on(slid: [Bool], due: Int) -> Int {
  if not slid[due] { return due }
  for last in due..720 {
    if not slid[last - 120..=last].has(true) { return last }
  }

  720
}

// Returns the tick that the evening ended on. The coins can be played on after that.
pub fn expect_timely_end(take evening: Evening) -> Int {
  due_at = evening.clock + 2.4
  var slid = List.filled(1, false), due: Int? = none, ended: Int? = none
  for ticks in 1..=720 {
    evening.step(0.0)
    slid.push(evening.flat_coins.any(flat => flat.velocity.length() > 0.0))
    if due is none and evening.clock >= due_at { due = ticks }
    if ended is none and evening.phase is :over { ended = ticks }
  }

  expect due is some(ticks) and ended == tick_to_end_on(slid, ticks)
  ended else panic("it was just expected to end")
}
