// Evenings that tests start from. These are built here since they set private fields.
import ./fate { Fate }
import ./rule_helpers { outcome }

pub fn one_coin_evening(show_number: Size, coin: Coin, day: Day = :monday) -> Evening {
  var evening = Evening { day, purse: [coin], stake: [coin] }
  evening.put_on(show_number)
  evening
}

// One of Monday's shows, as it comes on over whoever is on this sofa.
pub fn show_on_sofa(show_number: Size, sofa: Sofa) -> Evening {
  Evening { ..one_coin_evening(show_number, :dime), sofa }
}

// The same evening, with these coins lying on its seat as if they'd been in the purse.
pub fn with_flat_coins(evening: Evening, flat_coins: [FlatCoin]) -> Evening {
  Evening { ..evening, flat_coins, stake: evening.stake + flat_coins.map(flat => flat.coin) }
}

// The test card has been on for a while, and its roll ends over the front edge in the last tick.
pub fn after_last_roll(ticks_in: Int, flat_coins: [FlatCoin]) -> Evening {
  var evening = one_coin_evening(8, :dime)
  for _ in 1..ticks_in { evening.step(0.0) }

  roller = Roller(:dime, point(20.0, 119.9), pi / 2.0)
  evening = Evening { ..evening, purse: [], phase: :rolling(roller) }
  expect evening.step(0.0).map(ended => ended.fate) == [Fate.dropped]
  with_flat_coins(evening, flat_coins)
}

// An evening that has ended with these of the day's coins banked, and the others on the rug.
pub fn ended_with(day: Day, banked: [Coin]) -> Evening {
  var lost = copy day.lineup().purse
  for coin in banked {
    _ = lost.remove(lost.find(coin) else panic("the purse has no such coin"))
  }

  outcomes =
    banked.map(coin => outcome(coin, :banked(:left))) + lost.map(coin => outcome(coin, :dropped))
  Evening { ..Evening(day), phase: :over, purse: [], outcomes }
}

// What taking a roll back should leave: the evening before that roll, with its chance used.
pub fn with_take_back_used(before: Evening) -> Evening {
  Evening { ..before, before_roll: none, taken_back_in: before.show_number }
}

pub fn ticks_waited_to_end(evening: Evening) -> Int { evening.ending_wait.ticks }
