import ./rule_helpers { lying, sliding }
import ./week/monday

fn after_sliding(take flat: FlatCoin, take sofa: Sofa, has_audience: Bool = false) -> Point {
  for _ in 0..360 {
    if has_audience { sofa.shift(monday.lineup.shows[3], move_ticks: 0) }
    flat.slide(sofa)
  }

  flat.at
}

test "a flat coin lies still on an empty sofa" {
  expect after_sliding(lying(:dime, point(100.0, 60.0)), Sofa()) == point(100.0, 60.0)
}

test "a knock sends it sliding, and a near miss doesn't" {
  var flat = lying(:dime, point(100.0, 60.0))
  flat.meet(Roller(:penny, point(99.0, 52.0), 0.0, speed: 30.0))
  expect flat.velocity == point(0.0, 0.0)
  flat.meet(Roller(:penny, point(93.0, 60.0), 0.0, speed: 30.0))
  at = after_sliding(flat, Sofa())
  expect 135.0 < at.x < 141.0 and at.y == 60.0
}

test "it slides into a deep valley" {
  at = after_sliding(lying(:dime, point(220.0, 68.0)), Sofa(), has_audience: true)
  expect at.y < 60.0
}

test "it stops at a sitter's side, even as it meets the back" {
  var sofa = Sofa()
  for _ in 0..120 { sofa.shift(monday.lineup.shows[0], move_ticks: 0) }
  var flat = sliding(:dime, point(257.9, 3.5), point(90.0, -30.0))
  flat.slide(sofa)
  expect flat.at == point(258.0, 3.4) and flat.velocity == point(0.0, 0.0)
}

test "a coin that's rolling away doesn't drag it along" {
  var flat = lying(:dime, point(100.0, 60.0))
  flat.meet(Roller(:penny, point(105.0, 60.0), 0.0))
  expect flat.velocity == point(0.0, 0.0)
}

test "the hardest knock isn't mistaken for a jump" {
  var flat = lying(:dime, point(20.0, 60.0))
  flat.meet(Roller(:penny, point(13.0, 60.0), 0.0, speed: 70.0))

  // Friction of 34 stops a speed of 119 in 208 units, and takes 3.5 seconds.
  for _ in 0..480 { flat.slide(Sofa()) }
  expect 222.0 < flat.at.x < 234.0 and flat.velocity == point(0.0, 0.0)
}
