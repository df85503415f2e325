// How long the evening goes on after its last roll.
import random
import ./evening { after_last_roll }
import ./fate { Fate }
import ./plane { Point, point }
import ./rule_helpers { expect_timely_end, lying, ticks_until_over }

test "the evening waits for a dollar that's sliding into a crack, and for a second more" {
  var evening = after_last_roll(5 * 120, [lying(:dollar, point(248.0, 56.0))])
  for _ in 0..288 { evening.step(0.0) }
  expect (evening.flat_coins[0].at - point(245.0, 56.6)).length() < 0.1

  for _ in 0..90 {
    expect evening.step(0.0).is_empty() and evening.phase is not :over
  }

  expect evening.step(0.0).map(outcome => outcome.fate) == [Fate.banked(:right)]
  expect ticks_until_over(edit evening) == 120
  expect evening.cents_banked() == 100 and evening.flat_coins.is_empty()
}

test "with no coin on the seat, the evening ends 2.4 seconds after the last roll" {
  var evening = after_last_roll(5 * 120, [])
  expect ticks_until_over(edit evening) == 288
}

// The coins lie in front of Walt and the cat, whose valleys come and go.
test "wherever coins lie, the evening ends when the sliding calls for it" (seed: u64) {
  set_time_limit(120s)
  var rng = random.new(seed)
  for _ in 0..5 {
    flat_coins = List.filled_by(rng.below(4), _ => {
      lying(:half, point(170.0 + 140.0 * rng.float(), 45.0 + 50.0 * rng.float()))
    })

    _ = expect_timely_end(after_last_roll(120 + rng.below(1500), flat_coins))
  }
}

fn ticks_to_end_with_coin(ticks_in: Int, at: Point) -> Int {
  expect_timely_end(after_last_roll(ticks_in, [lying(:half, at)]))
}

test ticks_to_end_with_coin {
  360, point(190.0, 70.0) => 288  // It stops just before 2.4 seconds.
  480, point(200.0, 60.0) => 288  // It would start just after.
  600, point(210.0, 60.0) => 720  // It would keep the evening past 6 seconds.
  240, point(200.0, 80.0) => 720  // It stops, and starts again within the second.
}
