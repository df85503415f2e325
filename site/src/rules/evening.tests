import random
import ./plane
import ./rule_helpers { lying, places, roll_along, waited }
import ./seat { Seam, seat_depth }
import ./week/monday

test "the chosen coin is the one that leaves the purse" {
  var evening = Evening(:monday)
  evening.choose(2)
  evening.choose(3)
  evening.launch()
  expect evening.roller()?.coin == :quarter and evening.choices() == [:nickel, :dime, :penny]
}

test "choosing or launching during a roll does nothing" {
  var evening = Evening(:monday)
  evening.launch()
  before = copy evening
  evening.choose(1)
  evening.launch()
  expect evening == before
}

test "a coin at rest counts once a later coin knocks it into a crack" {
  start = with_flat_coins(one_coin_evening(8, :dime), [lying(:half, point(226.0, 90.0))])
  var evening = waited(start, 1)
  expect evening.cents_banked() == 0
  evening = Evening {
    ..evening,
    purse: [],
    phase: :rolling(Roller(:dime, point(214.0, 90.0), 0.0)),
  }

  later = waited(evening, 1)
  expect later.cents_banked() == 50 and later.flat_coins.is_empty()
}

test "no show is won without leaning" {
  var evening = waited(one_coin_evening(each(0..monday.lineup.shows.size), :quarter), 1)
  roll_along(edit evening, [])
  expect evening.cents_banked() == 0
}

type Steer = Int where -1 <= it <= 1

// Each of the leans is held for half a second, over and over.
test "however it's steered, an evening ends with every coin somewhere" (
  day: Day,
  leans: [Steer; 7],
) {
  set_time_limit(120s)
  var evening = Evening(day), ticks = 0
  while evening.phase is not :over {
    evening.launch()
    evening.step(F64(leans[ticks / 60 % leans.size]))
    ticks += 1
    if evening.roller() is some(roller) {
      expect roller.seconds < 45.0
      expect 0.0 <= roller.at.x <= seat_width and 0.0 <= roller.at.y <= seat_depth
    }
  }

  coins = evening.outcomes.map(outcome => outcome.coin) + evening.flat_coins.map(flat => flat.coin)
  expect coins.sorted_by(coin => coin.cents) == day.lineup().purse.sorted_by(coin => coin.cents)
}

test "wherever a coin ends up, it's known by the show that it was rolled in" (day: Day, seed: u64) {
  set_time_limit(120s)
  var rng = random.new(seed), evening = Evening(day), pointer = point(0.0, 0.0)
  while evening.phase is not :over {
    if evening.phase is :choosing(_) { pointer = point(320.0 * rng.float(), 110.0 * rng.float()) }
    evening.launch()
    evening.step(evening.roller().map(roller => roller.lean_toward(pointer)) else 0.0)
  }

  coins = evening.outcomes.map(outcome => (outcome.rolled_in, outcome.coin))
    + evening.flat_coins.map(flat => (flat.rolled_in, flat.coin))
  expect coins.sorted_by(found => found.0).map(found => found.1) == day.lineup().purse
  expect Set.of(coins.map(found => found.0)).size == coins.size
}

test "the middle crack is open for the first 17 ticks of the quiz at most" {
  var evening = waited(Evening(:monday), 2)
  evening.launch()
  while evening.show_number == 0 { evening.step(1.0) }

  // The quiz's first tick is the one that brought it on.
  for ticks in 1..=600 {
    expect evening.sofa.seat.cracks[Int(Seam.middle)].is_open() == (ticks <= 17)
    evening.step(0.0)
  }
}

// Plays a Monday with the pointer wandering, and says where and when each coin ended up.
fn wandering_monday(seed: u64) -> Text {
  var rng = random.new(seed), evening = Evening(:monday), pointer = point(160.0, 68.0), trail = 0.0
  while evening.phase is not :over {
    if rng.below(200) == 0 { evening.choose(rng.below(3)) }
    if rng.below(200) == 0 { evening.launch() }
    if rng.below(240) == 0 { pointer = point(320.0 * rng.float(), 110.0 * rng.float()) }
    evening.step(evening.roller().map(roller => roller.lean_toward(pointer)) else 0.0)
    for (_, at) in places(evening) { trail += (at.x + 3.0 * at.y) * tick }
  }

  "{evening.cents_banked()} cents in {evening.clock.to_fixed(2)} s, by {trail.to_fixed(4)}"
}

// These are recordings, so any change to how Monday plays shows up here.
test wandering_monday {
  1 => "10 cents in 96.53 s, by 116975.4126"
  2 => "0 cents in 95.43 s, by 153088.0440"
  3 => "10 cents in 116.20 s, by 175845.6285"
  4 => "0 cents in 124.62 s, by 121320.4512"
  5 => "1 cents in 93.14 s, by 147399.0356"
  6 => "0 cents in 105.98 s, by 162372.2339"
}
