import ./rules/evening { ended_with }
import ./rules/plane { point }
import ./rules/rule_helpers { play_on_to_next_show, roll_along, the_rug, waited }

test "a coin that comes to rest and then slides into a pocket isn't said to be at rest" {
  var evening = Evening(:monday)
  evening.choose(1)
  roll_along(edit evening, [point(220.0, 30.0)])
  expect remark(evening) == "The dime has come to rest. One good knock could still send it in."
  evening = waited(evening, 2)
  expect evening.flat_coins.is_empty()
  expect remark(evening).starts_with("The dime rolled into Walt's pocket.")
}

test "the last coin isn't promised a knock" {
  var evening = Evening(:monday)
  while evening.purse.size > 1 {
    roll_along(edit evening, [the_rug])
    play_on_to_next_show(edit evening)
  }

  roll_along(edit evening, [point(10.0, 80.0)])
  expect remark(evening) == "The nickel has come to rest. So, for tonight, shall I."
}

test "only a star on Sunday gets the week's farewell" {
  endings = [
    ended_with(:sunday, [:dollar, :dollar, :nickel]),
    ended_with(:sunday, [:dollar, :dollar, :penny]),
    ended_with(:saturday, [:dollar, :half, :half, :quarter]),
  ]
  expect endings.map(ending => remark(ending).starts_with("That was the week."))
    == [true, false, false]
}
