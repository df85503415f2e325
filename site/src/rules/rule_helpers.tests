// The steps that tests of the rules share. The evenings that they start from are in evening.fakes.
import ./coin { Coin }
import ./evening { Evening }
import ./fate { Fate, Outcome }
import ./flat_coin { FlatCoin }
import ./plane { Point, point }

// A place that's far past the seat's front edge.
pub const the_rug = point(160.0, 400.0)

pub fn outcome(coin: Coin, fate: Fate) -> Outcome {
  Outcome { coin, fate, at: point(0.0, 0.0), clock: 0.0 }
}

pub fn lying(coin: Coin, at: Point) -> FlatCoin { FlatCoin { coin, at } }

pub fn waited(take evening: Evening, seconds: Int) -> Evening {
  for _ in 0..seconds * 120 { evening.step(0.0) }
  evening
}

// Rolls the chosen coin toward each place in turn, as a player does with the pointer. With no
// places, it has no lean.
pub fn roll_along(edit evening: Evening, route: [Point]) {
  evening.launch()
  var next = 0
  while evening.roller() is some(roller) {
    if next + 1 < route.size and (route[next] - roller.at).length() < 12.0 { next += 1 }
    evening.step(route.get(next).map(place => roller.lean_toward(place)) else 0.0)
  }
}

pub fn play_on_to_next_show(edit evening: Evening) {
  while evening.phase is :interval(_, _, _) { evening.step(0.0) }
}
