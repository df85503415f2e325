import ./rules/evening { ended_with }
import ./rules/plane { Point, point }

fn roll_toward(edit evening: Evening, place: Point) {
  evening.launch()
  while evening.roller() is some(roller) { evening.step(roller.lean_toward(place)) }
}

test "a coin that comes to rest and then slides into a pocket isn't said to be at rest" {
  var evening = Evening(:monday)
  evening.choose(1)
  roll_toward(edit evening, point(220.0, 30.0))
  expect remark(evening) == "The dime has come to rest. One good knock could still send it in."
  for _ in 0..240 { evening.step(0.0) }
  expect evening.flat_coins.is_empty()
  expect remark(evening).starts_with("The dime rolled into Walt's pocket.")
}

test "the last coin isn't promised a knock" {
  var evening = Evening(:monday)
  while evening.purse.size > 1 {
    roll_toward(edit evening, point(160.0, 400.0))
    while evening.phase is :interval(_, _, _) { evening.step(0.0) }
  }

  roll_toward(edit evening, point(10.0, 80.0))
  expect remark(evening) == "The nickel has come to rest. So, for tonight, shall I."
}

test "only a star on Sunday gets the week's farewell" {
  endings = [
    ended_with(:sunday, [:dollar, :dollar, :nickel]),
    ended_with(:sunday, [:dollar, :dollar, :penny]),
    ended_with(:saturday, [:dollar, :half, :half, :quarter]),
  ]
  expect endings.map(ending => remark(ending).starts_with("That was the week."))
    == [true, false, false]
}
