import ./coin { Coin }
import ./forecast { Forecast }
import ./roller { Roller }
import ./rule_helpers { sliding }
import ./sofa { Sofa }

const spill = patch((90.0, 150.0), (80.0, 120.0))

fn crumbed() -> Sofa {
  var sofa = Sofa()
  sofa.scatter([spill])
  sofa
}

test "a patch is an oval" {
  expect [point(120.0, 100.0), point(91.0, 100.0), point(120.0, 81.0)].all(at => spill.covers(at))
  expect not [point(89.0, 100.0), point(120.0, 79.0), point(95.0, 85.0)].any(at => spill.covers(at))
}

fn carried(sofa: Sofa, take roller: Roller, steer: F64) -> Roller {
  sofa.carry(edit roller, steer)
  roller
}

test "crumbs slow a rolling coin, and neither turn it nor lean it" (coin: Coin) {
  var leaning = Roller(coin, point(100.0, 100.0), 0.0)
  steer = each(-1.0, 0.0, 0.4)
  for _ in 0..40 { Sofa().carry(edit leaning, steer) }
  (on, off) = (carried(crumbed(), leaning, steer), carried(Sofa(), leaning, steer))
  expect (off.speed - on.speed).is_near(16.0 / 120.0, 1e-9)
  expect on.heading == off.heading and on.lean == off.lean and on.wobble == off.wobble
}

test "a coin beside the crumbs rolls as if they weren't there" (coin: Coin) {
  roller = Roller(coin, point(120.0, 79.0), 0.0)
  expect carried(crumbed(), roller, 1.0) == carried(Sofa(), roller, 1.0)
}

fn slid(sofa: Sofa, velocity: Point) -> Point {
  var flat = sliding(:dime, point(120.0, 100.0), velocity)
  for _ in 0..240 { flat.slide(sofa) }
  flat.at
}

// At a speed of 30, friction of 34 stops it in 13 units, and friction of 68 in half of that.
test "crumbs shorten a slide, and don't move a coin that's at rest" {
  expect slid(Sofa(), point(0.0, -30.0)).y.is_near(86.9, 0.1)
  expect (slid(crumbed(), point(0.0, -30.0)) - point(120.0, 93.5)).length() < 0.1
  expect slid(crumbed(), point(0.0, 0.0)) == point(120.0, 100.0)
}

test "the dots allow for crumbs" {
  roller = Roller(:dime, point(92.0, 100.0), 0.0)
  (on, off) = (Forecast(crumbed(), roller, 0.0), Forecast(Sofa(), roller, 0.0))
  expect (off.dots[11].at.x - on.dots[11].at.x).is_near(8.0, 0.5)
}
