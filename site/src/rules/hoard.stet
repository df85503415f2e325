// The sofa's savings. Only the coins are kept, so there's no stored balance that could drift.
import json { Json }
import random
import ./coin { Coin, total_cents }
import ./fate { Outcome }

// What fell into the cracks in the years before anyone was aiming.
fn old_savings() -> List<Coin> {
  var coins = List<Coin>(), rng = random.new(1987)
  counts: List<(Coin, Int)> = [(:penny, 88), (:nickel, 27), (:dime, 34), (:quarter, 16), (:half, 1)]
  for (coin, count) in counts { coins.grow_by(count, coin) }
  rng.shuffle(edit coins)
  coins
}

// A coin that fell into a crack. Other files can only get one from `deposit_for`.
pub type Deposit { pub readonly coin: Coin, time: Moment }
pub Deposit is Json

pub fn deposit_for(outcome: Outcome, time: Moment) -> Deposit? {
  claim result?.coin == if outcome.fate is :banked(_) { outcome.coin } else { none }

  if outcome.fate is :banked(_) { Deposit { coin: outcome.coin, time } } else { none }
}

// The coins are in the order that they fell.
pub type Hoard { pub readonly coins: List<Coin> }
pub Hoard is Json

pub fn Hoard.new() -> Hoard { Hoard { coins: old_savings() } }

pub fn Hoard.balance(self) -> Int {
  claim result == face_value(@coins)

  total_cents(@coins)
}

pub fn Hoard.count_of(self, kind: Coin) -> Int { @coins.count(coin => coin == kind) }

// Adds these deposits, oldest first. Nothing else changes a hoard.
pub fn Hoard.receive(edit self, deposits: [Deposit]) {
  claim @coins[..old @coins.size] == old @coins
  claim total_cents(@coins) == total_cents(old @coins) + deposits.sum(deposit => deposit.coin.cents)
  claim every kind: Coin {
    @coins.count(coin => coin == kind)
      == (old @coins).count(coin => coin == kind) + deposits.count(deposit => deposit.coin == kind)
  }

  @coins.extend(deposits.sorted_by(deposit => deposit.time).map(deposit => deposit.coin))
}

// The value as a teller would count it, which doesn't rely on Coin's table.
spec fn face_value(coins: [Coin]) -> Int {
  coins.count(coin => coin == :penny)
    + 5 * coins.count(coin => coin == :nickel)
    + 10 * coins.count(coin => coin == :dime)
    + 25 * coins.count(coin => coin == :quarter)
    + 50 * coins.count(coin => coin == :half)
    + 100 * coins.count(coin => coin == :dollar)
}
