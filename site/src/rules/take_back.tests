// Taking a roll back. teller.tests has what that does to the savings.
import ./day { Day }
import ./evening {
  Evening, one_coin_evening, ticks_waited_to_end, with_flat_coins, with_take_back_used,
}
import ./fate { Fate }
import ./flat_coin { FlatCoin }
import ./plane { point }
import ./rule_helpers {
  expect_timely_end, play_on_to_next_show, roll_smoothly, sliding, the_rug, ticks_until_over,
  waited, walt_in,
}

test "a lost roll can be taken back at once or in the next show, but only one in an evening" {
  var evening = waited(Evening(Day.all[each(0..7)]), 1)
  evening.choose(2)
  before = copy evening
  _ = roll_smoothly(edit evening, the_rug)
  evening = waited(evening, each(0, 13))
  expect evening.offers_take_back()
  evening.take_back()
  expect evening == with_take_back_used(before)

  while evening.phase is not :over {
    _ = roll_smoothly(edit evening, the_rug)
    lost = copy evening
    evening.take_back()
    expect evening == lost and not evening.offers_take_back()
    play_on_to_next_show(edit evening)
  }

  expect evening.outcomes.size == evening.day.lineup().purse.size
}

test "a coin that comes to rest brings no offer, even when it then slides into a pocket" {
  var evening = Evening(:monday)
  evening.choose(1)
  _ = roll_smoothly(edit evening, point(220.0, 30.0))
  expect evening.flat_coins.size == 1 and not evening.offers_take_back()
  evening = waited(evening, 2)
  expect evening.outcomes[0].fate == :pocketed(:walt) and not evening.offers_take_back()
}

test "the last roll can be taken back until the evening ends, which it then doesn't" {
  var evening = waited(one_coin_evening(8, :nickel), 1)
  _ = roll_smoothly(edit evening, the_rug)
  var left_alone = copy evening
  expect ticks_until_over(edit left_alone) == 288
  ended = copy left_alone
  left_alone.take_back()
  expect left_alone == ended and not ended.offers_take_back()

  evening = waited(evening, 2)
  evening.take_back()
  evening = waited(evening, 60)
  expect evening.phase == :choosing(0) and evening.purse == [:nickel]

  // The two seconds that were waited before don't come off the next wait.
  _ = roll_smoothly(edit evening, the_rug)
  expect ticks_waited_to_end(evening) == 0
  _ = expect_timely_end(evening)
}

test "taking back a roll on Friday puts Walt on the second cushion, a second before his warning" {
  var evening = waited(Evening(:friday), 3)
  _ = roll_smoothly(edit evening, point(250.0, 125.0))
  expect walt_in(evening).cushion == 2 and evening.offers_take_back()
  evening.take_back()
  expect walt_in(evening).is_seated() and walt_in(evening).cushion == 1
  for ticks in 1..=120 {
    evening.step(0.0)
    expect (evening.coming_move() is not none) == (ticks == 120)
  }
}

// The cartoons, with two half dollars sliding. One is about to be banked, and the other to drop.
fn with_two_sliding(is_first_banked: Bool) -> Evening {
  to_crack = sliding(:half, point(140.0, 76.0), point(50.0, 0.0))
  to_rug = sliding(:half, point(200.0, 110.0), point(0.0, 40.0))
  pair = if is_first_banked { [to_crack, to_rug] } else { [to_rug, to_crack] }
  with_flat_coins(waited(one_coin_evening(2, :dime), 1), [
    pair[0],
    FlatCoin { ..pair[1], rolled_in: 1 },
  ])
}

test "a coin that was banked meanwhile stays banked, and its twin comes back from the rug" {
  is_first_banked = each(true, false)
  var evening = with_two_sliding(is_first_banked)
  twin = copy evening.flat_coins[Int(is_first_banked)]
  _ = roll_smoothly(edit evening, the_rug)
  expect evening.flat_coins.is_empty() and evening.cents_banked() == 50
  evening.take_back()
  expect evening.flat_coins == [twin] and evening.purse == [:dime]
  expect evening.outcomes.map(outcome => outcome.fate) == [Fate.banked(:middle)]
  expect waited(evening, 10).cents_banked() == 50
}
