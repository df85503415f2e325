// Shows which way is downhill. All of this follows the surface that the coin rolls on.
import browser
import math { tau }
import ../rules/plane { Point, direction, point, ramp }
import ../rules/seat { Seat, Valley, seat_depth, seat_width }
import ./camera { on_seat }
import ./pen { Pen, line, polygon }

// A valley has a ring for each step of this much in depth.
const ring_step = 2.5

// Each ring darkens all that's inside it, so the cloth is as dark as it's deep.
pub fn draw_valley(pen: Pen, seat: Seat, valley: Valley) {
  var level = ring_step / 2.0
  while level < valley.depth {
    radius = valley.spread * (valley.depth / level).ln().sqrt()
    ring = List.filled_by(33, step => {
      at = valley.at + direction(F64(step) * tau / 32.0) * radius
      on_seat(seat, point(at.x.clamp(0.0, seat_width), at.y.clamp(0.0, seat_depth)))
    })

    polygon(pen, ring, "rgb(2 34 52 / 0.21)")

    // The lamp is on the right, so it catches a valley's left wall.
    line(pen, ring[7..26], 1.8, "rgb(110 235 200 / 0.35)")
    level += ring_step
  }
}

// These point downhill, and are bolder where it's steeper.
pub fn draw_chevrons(pen: Pen, seat: Seat) {
  for row in 0..7 {
    for column in 0..16 {
      at = point(10.0 + 20.0 * F64(column), 12.0 + 16.0 * F64(row))
      (corners, boldness) = chevron_at(seat, at) else continue
      color = "rgb(120 235 205 / {(0.75 * boldness).to_fixed(2)})"
      line(pen, corners.map(corner => on_seat(seat, corner)), 2.2, color)
    }
  }
}

// The middle corner is its tip. There's none where the seat is nearly level.
fn chevron_at(seat: Seat, at: Point) -> ([Point; 3], F64)? {
  uphill = seat.slope(at)
  boldness = ramp(uphill.length(), 0.05, 0.16)
  if boldness == 0.0 { return none }

  back = uphill.normalize_or_zero() * (1.0 + boldness)
  wing = back.perpendicular() * 1.3
  ([at + back + wing, at - back, at + back - wing], boldness)
}
