// No coin jumps, or gets inside a sitter, the back or an arm.
import random
import ./coin { Coin }
import ./day { Day }
import ./evening { Evening, one_coin_evening, show_on_sofa, with_flat_coins }
import ./flat_coin
import ./plane { Point, point }
import ./rule_helpers {
  acrosses, forwards, is_clear, lying, roll_smoothly, sliding, step_smoothly, waited,
}
import ./sofa { Sofa }
import ./week/monday

const walts_collar = point(284.57, -24.19)

test "a coin that's led along the back into Walt is held at the side that it came from" {
  var evening = waited(Evening(:monday), each(1, 4))
  path = roll_smoothly(edit evening, walts_collar)
  expect path.map(at => at.x).max() == 258.0
}

test "a coin that runs along the back into the cat is held at its side" {
  var evening = waited(one_coin_evening(1, :quarter), 6)
  path = roll_smoothly(edit evening, none)
  expect path.has(point(56.0, 4.9)) and path.all(at => at.x >= 56.0)
}

test "Walt eases aside a coin that's right under his spine" {
  var evening = with_flat_coins(one_coin_evening(0, :dime), [lying(:half, point(280.0, 5.7))])
  for _ in 0..10 * 120 { step_smoothly(edit evening, 0.0) }
  expect evening.flat_coins.map(flat => flat.at) == [point(302.0, 5.7)]
}

test "with no lean, every coin rolls smoothly to its end in every show" {
  set_time_limit(120s)
  var start = one_coin_evening(each(0..monday.lineup.shows.size), Coin.all[each(0..6)])
  for _ in 1..=12 {
    start = waited(start, 1)
    var evening = copy start
    _ = roll_smoothly(edit evening, none)
  }
}

// The pointer is often behind the seat, which drives coins along the back and into its corners.
test "wherever the pointer is held, no coin jumps or gets inside anything" (day: Day, seed: u64) {
  set_time_limit(120s)
  var rng = random.new(seed), evening = Evening(day)
  while evening.phase is not :over {
    for _ in 0..rng.below(600) { step_smoothly(edit evening, 0.0) }
    evening.choose(rng.below(3))
    pointer = point(rng.float() * 360.0 - 20.0, rng.float() * 140.0 - 60.0)
    _ = roll_smoothly(edit evening, pointer)
    while evening.phase is :interval(_, _, _) { step_smoothly(edit evening, 0.0) }
  }
}

test "whoever sits down eases a coin aside, wherever it lies" {
  set_time_limit(120s)
  show_number = each(0..monday.lineup.shows.size)
  var sofa = Sofa()
  if show_number > 0 {
    for _ in 0..120 {
      sofa.shift(monday.lineup.shows[show_number - 1], move_ticks: 0)
    }
  }

  middle = each(40.0, 120.0, 200.0, 280.0)
  for across in acrosses {
    for forward in forwards {
      at = point(middle + across, forward)
      if not is_clear(sofa, :half, at) { continue }

      var evening = with_flat_coins(show_on_sofa(show_number, sofa), [lying(:half, at)])
      for _ in 0..120 { step_smoothly(edit evening, 0.0) }
    }
  }
}

// A knock from a coin at top speed sends a flat one off at 119, which is a unit in a tick.
test "a coin that's knocked at someone who's just sitting down doesn't jump out of their far side" {
  var evening = one_coin_evening(0, :dime)
  for _ in 0..2 { evening.step(0.0) }

  knocked = sliding(:half, point(279.05, 10.0), point(119.0, 0.0))
  evening = with_flat_coins(evening, [knocked])
  step_smoothly(edit evening, 0.0)
  expect evening.flat_coins[0].at.x.is_near(278.9, 1e-9)
  expect evening.flat_coins[0].velocity == point(0.0, 0.0)
}

fn resting_place(show_number: Size, pointer: Point) -> Text {
  var evening = waited(one_coin_evening(show_number, :quarter), 1)
  _ = roll_smoothly(edit evening, pointer)
  "{evening.flat_coins[0].at.x.to_fixed(6)}, {evening.flat_coins[0].at.y.to_fixed(6)}"
}

// These rolls meet no sitter. They scrape the back, an arm, and the corner between the two.
test resting_place {
  0, point(160.0, -30.0) => "184.996410, 4.954076"
  0, point(340.0, 100.0) => "314.450451, 105.555311"
  2, point(-20.0, -20.0) => "5.359386, 4.904218"
}
