import random
import ./forecast { Forecast }
import ./plane { Point }
import ./rule_helpers { lying, places, roll_along, waited }
import ./seat { Seam, seat_depth }
import ./week/monday

test "the chosen coin is the one that leaves the purse" {
  var evening = Evening(:monday)
  evening.choose(2)
  evening.choose(3)
  evening.launch()
  expect evening.roller()?.coin == :quarter and evening.choices() == [:nickel, :dime, :penny]
}

test "choosing or launching during a roll does nothing" {
  var evening = Evening(:monday)
  evening.launch()
  before = copy evening
  evening.choose(1)
  evening.launch()
  expect evening == before
}

test "a coin at rest counts once a later coin knocks it into a crack" {
  start = with_flat_coins(one_coin_evening(8, :dime), [lying(:half, point(226.0, 90.0))])
  var evening = waited(start, 1)
  expect evening.cents_banked() == 0
  evening = Evening {
    ..evening,
    purse: [],
    phase: :rolling(Roller(:dime, point(214.0, 90.0), 0.0)),
  }

  later = waited(evening, 1)
  expect later.cents_banked() == 50 and later.flat_coins.is_empty()
}

test "no show is won without leaning" {
  var evening = waited(one_coin_evening(each(0..monday.lineup.shows.size), :quarter), 1)
  roll_along(edit evening, [])
  expect evening.cents_banked() == 0
}

type Steer = Int where -1 <= it <= 1

// Each of the leans is held for half a second, over and over.
test "however it's steered, an evening ends with every coin somewhere" (
  day: Day,
  leans: [Steer; 7],
) {
  set_time_limit(120s)
  var evening = Evening(day), ticks = 0
  while evening.phase is not :over {
    evening.launch()
    evening.step(F64(leans[ticks / 60 % leans.size]))
    ticks += 1
    if evening.roller() is some(roller) {
      expect roller.seconds < 45.0
      expect 0.0 <= roller.at.x <= seat_width and 0.0 <= roller.at.y <= seat_depth
    }
  }

  coins = evening.outcomes.map(outcome => outcome.coin) + evening.flat_coins.map(flat => flat.coin)
  expect coins.sorted_by(coin => coin.cents) == day.lineup().purse.sorted_by(coin => coin.cents)
}

test "wherever a coin ends up, it's known by the show that it was rolled in" (day: Day, seed: u64) {
  set_time_limit(120s)
  var rng = random.new(seed), evening = Evening(day), pointer = point(0.0, 0.0)
  while evening.phase is not :over {
    if evening.phase is :choosing(_) { pointer = point(320.0 * rng.float(), 110.0 * rng.float()) }
    evening.launch()
    evening.step(evening.roller().map(roller => roller.lean_toward(pointer)) else 0.0)
  }

  coins = evening.outcomes.map(outcome => (outcome.rolled_in, outcome.coin))
    + evening.flat_coins.map(flat => (flat.rolled_in, flat.coin))
  expect coins.sorted_by(found => found.0).map(found => found.1) == day.lineup().purse
  expect Set.of(coins.map(found => found.0)).size == coins.size
}

// Plays the game's own tick for a second. Each has a fresh copy of the sofa, so nobody moves.
fn expect_true_forecast(still: Sofa, start: Roller, steer: Lean) {
  forecast = Forecast(still, start, steer)
  var roller = start, passed = List<Roller>(), exit: (Fate, Point)? = none
  for ticks in 1..=120 {
    var sofa = copy still
    fate = roll(edit sofa, edit roller, steer)
    if roller.is_rattling() { break }
    if fate is some(end) {
      exit = (end, roller.at)
      break
    }

    if ticks % 10 == 0 { passed.push(roller) }
  }

  expect forecast.exit == exit and forecast.dots == passed
}

test "from anywhere, the dots follow the coin until it falls or rattles" (day: Day, seed: u64) {
  var rng = random.new(seed)
  start = one_coin_evening(rng.below(day.lineup().shows.size), :dime, day: day)
  sofa = waited(start, 1 + rng.below(6)).sofa
  for _ in 0..20 {
    at = point(7.0 + 306.0 * rng.float(), 45.0 + 75.0 * rng.float())
    speed = 5.0 + 65.0 * rng.float()
    roller = Roller(Coin.all[rng.below(6)], at, 2.0 * pi * rng.float(), speed: speed)
    expect_true_forecast(sofa, roller, 2.0 * rng.float() - 1.0)
  }
}

// The coin stalls in front of Walt as he stretches. His eyes open, and his hand closes about when
// the coin falls flat, so one of these starts has the two happen in the same tick.
test "a hand that closes just as the coin falls flat is too late" {
  var start = waited(Evening(:monday), 7).sofa, endings = Set<(Bool, Fate?)>()
  for _ in 0..120 {
    start.shift(monday.lineup.shows[0], move_ticks: 0)
    var sofa = copy start, fate: Fate? = none
    var roller = Roller(:dime, point(290.0, 80.0), pi / 2.0, speed: 5.0)
    while fate is none and not roller.is_flat() {
      sofa.shift(monday.lineup.shows[0], move_ticks: 0)
      fate = roll(edit sofa, edit roller, 1.0)
    }

    endings.add((roller.is_flat(), fate))
  }

  expect endings.has((false, :grabbed(:walt))) and endings.has((true, none))
  expect not endings.has((true, :grabbed(:walt)))
}

test "the middle crack is open for the first 17 ticks of the quiz at most" {
  var evening = waited(Evening(:monday), 2)
  evening.launch()
  while evening.show_number == 0 { evening.step(1.0) }

  // The quiz's first tick is the one that brought it on.
  for ticks in 1..=600 {
    expect evening.sofa.seat.cracks[Int(Seam.middle)].is_open() == (ticks <= 17)
    evening.step(0.0)
  }
}

// Plays a Monday with the pointer wandering, and says where and when each coin ended up.
fn wandering_monday(seed: u64) -> Text {
  var rng = random.new(seed), evening = Evening(:monday), pointer = point(160.0, 68.0), trail = 0.0
  while evening.phase is not :over {
    if rng.below(200) == 0 { evening.choose(rng.below(3)) }
    if rng.below(200) == 0 { evening.launch() }
    if rng.below(240) == 0 { pointer = point(320.0 * rng.float(), 110.0 * rng.float()) }
    evening.step(evening.roller().map(roller => roller.lean_toward(pointer)) else 0.0)
    for (_, at) in places(evening) { trail += (at.x + 3.0 * at.y) * tick }
  }

  "{evening.cents_banked()} cents in {evening.clock.to_fixed(2)} s, by {trail.to_fixed(4)}"
}

// These are recordings, so any change to how Monday plays shows up here.
test wandering_monday {
  1 => "10 cents in 96.53 s, by 116975.4126"
  2 => "0 cents in 95.43 s, by 153088.0440"
  3 => "10 cents in 116.20 s, by 175845.6285"
  4 => "0 cents in 124.62 s, by 121320.4512"
  5 => "1 cents in 93.14 s, by 147399.0356"
  6 => "0 cents in 105.98 s, by 162372.2339"
}
