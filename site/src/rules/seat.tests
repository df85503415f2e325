const open = Crack { seam: :middle, gape: 1.0 }
const middle = point(160.0, 68.0)

test "a valley slopes down to its middle from every side" {
  valley = Valley { at: point(120.0, 60.0), depth: 10.0, spread: 30.0 }
  seat = Seat { ..Seat.empty(), valleys: [valley] }
  expect seat.height(valley.at).is_near(-8.8, 0.001)
  expect seat.slope(point(100.0, 60.0)).x < -0.2 and seat.slope(point(140.0, 60.0)).x > 0.2
  expect seat.slope(point(120.0, 40.0)).y < -0.2 and seat.slope(point(120.0, 80.0)).y > 0.2
}

test "a fast coin drops in along a crack, and carries across it" (coin: Coin) {
  expect open.swallows(coin, middle, point(0.0, -60.0))
  expect not open.swallows(coin, middle, point(30.0, 0.0))
  expect not open.swallows(coin, middle, point(-30.0, 0.0))
}

test "a small coin drops in where a large one carries over" {
  expect open.swallows(:dime, middle, point(15.0, 15.0))
  expect not open.swallows(:dollar, middle, point(15.0, 15.0))
}

test "nothing falls into a shut crack, or beside an open one" (coin: Coin) {
  along = point(0.0, 20.0)
  expect not Crack { ..open, gape: 0.4 }.swallows(coin, middle, along)
  expect not open.swallows(coin, point(165.0, 68.0), along)
  expect not open.swallows(coin, point(160.0, 93.0), along)
}
