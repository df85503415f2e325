import ./plane { Point }
import ./seat { seat_depth }

fn waited(take evening: Evening, seconds: Int) -> Evening {
  for _ in 0..seconds * 120 { evening.step(0.0) }
  evening
}

// Rolls the chosen coin toward each place in turn, as a player does with the pointer.
fn steered(take evening: Evening, route: [Point]) -> Fate? {
  evening.launch()
  var next = 0
  while evening.roller() is some(roller) {
    if next + 1 < route.size and (route[next] - roller.at).length() < 12.0 { next += 1 }
    evening.step(roller.lean_toward(route[next]))
  }

  evening.outcomes.last()?.fate
}

// Runs along a lane, swings wide of the show's crack, and turns into it.
fn route_to_crack(show: Show, lane: F64, swing: F64) -> List<Point> {
  back = if show.from == :left { -1.0 } else { 1.0 }
  crack = point(show.seam.x, show.seam.y)
  [
    point(crack.x + back * 110.0, lane),
    crack + point(back * 24.0, swing),
    crack - point(0.0, swing / 2.0),
  ]
}

fn can_be_banked(show_number: Size, coin: Coin) -> Bool {
  for seconds in 1..9 {
    start = waited(Evening { show_number, purse: [coin], stake: coin.cents }, seconds)
    for lane in [100.0, 75.0, 58.0] {
      for swing in [28.0, -28.0] {
        fate = steered(start, route_to_crack(start.show(), lane, swing))
        if fate == :banked(start.show().seam) { return true }
      }
    }
  }

  false
}

fn rolled_with_no_lean(take evening: Evening) -> Evening {
  evening.launch()
  while evening.phase is :rolling(_) { evening.step(0.0) }
  evening
}

expect full_purse.size == shows.size

test "any coin can reach the crack in any show" {
  set_time_limit(120s)
  expect can_be_banked(each(0..shows.size), Coin.all[each(0..6)])
}

test "the chosen coin is the one that leaves the purse" {
  var evening = Evening()
  evening.choose(2)
  evening.choose(3)
  evening.launch()
  expect evening.roller()?.coin == :quarter and evening.choices() == [:nickel, :dime, :penny]
}

test "choosing or launching during a roll does nothing" {
  var evening = Evening()
  evening.launch()
  before = copy evening
  evening.choose(1)
  evening.launch()
  expect evening == before
}

test "a coin at rest counts once a later coin knocks it into a crack" {
  flat_coins: List<FlatCoin> = [FlatCoin { coin: :half, at: point(226.0, 90.0) }]
  var evening = waited(Evening { show_number: 8, purse: [:dime], flat_coins, stake: 60 }, 1)
  expect evening.cents_banked() == 0
  evening = Evening {
    ..evening,
    purse: [],
    phase: :rolling(Roller(:dime, point(214.0, 90.0), 0.0)),
  }

  later = waited(evening, 1)
  expect later.cents_banked() == 50 and later.flat_coins.is_empty()
}

test "no show is won without leaning" {
  start = Evening { show_number: each(0..shows.size), purse: [:quarter], stake: 25 }
  expect rolled_with_no_lean(waited(start, 1)).cents_banked() == 0
}

type Steer = Int where -1 <= it <= 1

// Each of the leans is held for half a second, over and over.
test "however it's steered, an evening ends with every coin somewhere" (leans: [Steer; 7]) {
  set_time_limit(120s)
  var evening = Evening(), ticks = 0
  while evening.phase is not :over {
    evening.launch()
    evening.step(F64(leans[ticks / 60 % leans.size]))
    ticks += 1
    if evening.roller() is some(roller) {
      expect roller.seconds < 45.0
      expect 0.0 <= roller.at.x <= seat_width and 0.0 <= roller.at.y <= seat_depth
    }
  }

  coins = evening.outcomes.map(outcome => outcome.coin) + evening.flat_coins.map(flat => flat.coin)
  expect coins.sorted_by(coin => coin.cents) == full_purse.sorted_by(coin => coin.cents)
}
