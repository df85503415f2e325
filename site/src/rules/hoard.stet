// The sofa's savings. Only the coins are kept, so there's no stored balance that could drift.
import json { Json }
import random
import ./coin { Coin, total_cents }
import ./fate { Outcome }

// What fell into the cracks in the years before anyone was aiming.
fn old_savings() -> List<Coin> {
  var coins = List<Coin>(), rng = random.new(1987)
  counts: List<(Coin, Int)> = [(:penny, 88), (:nickel, 27), (:dime, 34), (:quarter, 16), (:half, 1)]
  for (coin, count) in counts { coins.grow_by(count, coin) }
  rng.shuffle(edit coins)
  coins
}

// The coins are in the order that they fell.
pub type Hoard { pub readonly coins: List<Coin> }
pub Hoard is Json

pub fn Hoard.new() -> Hoard { Hoard { coins: old_savings() } }

pub fn Hoard.balance(self) -> Int {
  claim result == face_value(@coins)

  total_cents(@coins)
}

pub fn Hoard.count_of(self, kind: Coin) -> Int { @coins.count(coin => coin == kind) }

// Keeps the coin if it fell into a crack. Nothing else changes a hoard.
pub fn Hoard.receive(edit self, outcome: Outcome) {
  claim @coins == old @coins + if outcome.fate is :banked(_) { [outcome.coin] } else { [] }
  claim total_cents(@coins) == total_cents(old @coins) + outcome.cents_banked()

  if outcome.fate is :banked(_) { @coins.push(outcome.coin) }
}

// The value as a teller would count it, which doesn't rely on Coin's table.
spec fn face_value(coins: [Coin]) -> Int {
  coins.count(coin => coin == :penny)
    + 5 * coins.count(coin => coin == :nickel)
    + 10 * coins.count(coin => coin == :dime)
    + 25 * coins.count(coin => coin == :quarter)
    + 50 * coins.count(coin => coin == :half)
    + 100 * coins.count(coin => coin == :dollar)
}
