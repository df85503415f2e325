import ./rules/coin { dollars }
import ./rules/day { Day }
import ./rules/evening { ended_with }
import ./rules/plane { point }
import ./rules/rule_helpers { play_on_to_next_show, roll_along, the_rug, waited }

test "a coin that comes to rest and then slides into a pocket isn't said to be at rest" {
  var evening = Evening(:monday)
  evening.choose(1)
  roll_along(edit evening, [point(220.0, 30.0)])
  expect remark(evening) == "The dime has come to rest. One good knock could still send it in."
  evening = waited(evening, 2)
  expect evening.flat_coins.is_empty()
  expect remark(evening).starts_with("The dime rolled into Walt's pocket.")
}

test "the last coin isn't promised a knock" {
  var evening = Evening(:monday)
  while evening.purse.size > 1 {
    roll_along(edit evening, [the_rug])
    play_on_to_next_show(edit evening)
  }

  roll_along(edit evening, [point(10.0, 80.0)])
  expect remark(evening) == "The nickel has come to rest. So, for tonight, shall I."
}

// The amount, and the first sentence of what the sofa says of it.
fn mondays_farewell(banked: [Coin]) -> Text {
  evening = ended_with(:monday, banked)
  "{dollars(evening.cents_banked())} {remark(evening).cut('.').0}."
}

// The remark changes at a cent, at 25% and 60% of the purse, and at all of it.
test mondays_farewell {
  []                                  => "$0.00 Nothing tonight."
  [:penny]                            => "$0.01 It all adds up."
  [:half, :nickel]                    => "$0.55 It all adds up."
  [:half, :dime]                      => "$0.60 A sound return."
  [:dollar, :quarter, :dime, :penny]  => "$1.36 A sound return."
  [:dollar, :quarter, :dime, :nickel] => "$1.40 A splendid evening."
  [:dollar, :half, :quarter, :quarter, :dime, :dime, :nickel, :nickel] => "$2.30 A splendid evening."
  Day.monday.lineup().purse           => "$2.31 Every last coin."
}

test "only a star on Sunday gets the week's farewell" {
  endings = [
    ended_with(:sunday, [:dollar, :dollar, :nickel]),
    ended_with(:sunday, [:dollar, :dollar, :penny]),
    ended_with(:saturday, [:dollar, :half, :half, :quarter]),
  ]
  expect endings.map(ending => remark(ending).starts_with("That was the week."))
    == [true, false, false]
}
