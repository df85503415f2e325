import ./camera { drawn_height }

const hollow = Valley { at: point(120.0, 46.0), depth: 14.0, spread: 34.0 }

test "on each wall of a valley, a chevron points toward the bottom, and the cloth is drawn falling" {
  seat = Seat { ..Seat.empty(), valleys: [hollow] }
  at = hollow.at + direction(F64(each(0..12)) * tau / 12.0) * each(15.0, 25.0, 35.0)
  (corners, _) = chevron_at(seat, at) else panic("there's no chevron at {at.x}, {at.y}")
  expect (corners[1] - at).normalize_or_zero().dot((hollow.at - at).normalize_or_zero()) > 0.95
  expect drawn_height(seat, corners[1]) < drawn_height(seat, at)
}

test "an empty sofa has no chevrons, and is drawn just as it is" (x: u8, y: u8) {
  at = point(F64(x), F64(y % 120))
  expect chevron_at(Seat.empty(), at) is none
  expect drawn_height(Seat.empty(), at) == Seat.empty().height(at)
}
