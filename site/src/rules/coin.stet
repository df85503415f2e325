import json { Json }

pub type Radius = F64 where 3.0 <= it <= 7.0

pub table Coin | cents: Int | radius: Radius | title: Str    | plural: Str {
  penny        | 1          | 3.8            | "Penny"       | "Pennies"
  nickel       | 5          | 4.3            | "Nickel"      | "Nickels"
  dime         | 10         | 3.4            | "Dime"        | "Dimes"
  quarter      | 25         | 4.9            | "Quarter"     | "Quarters"
  half         | 50         | 5.7            | "Half dollar" | "Half dollars"
  dollar       | 100        | 6.6            | "Dollar"      | "Dollars"
}

pub Coin is Json

// What's stamped on the coin.
pub fn Coin.figure(self) -> Text {
  if self == :dollar { "$1" } else { "{@cents}" }
}

pub fn total_cents(coins: [Coin]) -> Int { coins.sum(coin => coin.cents) }

pub fn dollars(cents: Int) -> Text { "${(cents / 100).with_commas()}.{(cents % 100).zero_pad(2)}" }

expect total_cents(Coin.all) == 191
expect [dollars(0), dollars(7), dollars(123450)] == ["$0.00", "$0.07", "$1,234.50"]
