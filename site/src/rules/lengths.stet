// Lemmas about lengths, which allow for rounding. None of this is built.
import ./plane { Point }
import ./yardstick { distance, is_near_seat, length_of }

// A vector of length 1 that's scaled, give or take rounding, has the length that it was scaled by.
pub proof fn scaling_sets_length(unit: Point, length: F64, x: F64, y: F64) {
  require 0.0 <= length <= 22.0, unit.x.abs() <= 1.01, unit.y.abs() <= 1.01
  require (unit.length_squared() - 1.0).abs() <= 1e-12
  require (x - unit.x * length).abs() <= 1e-12, (y - unit.y * length).abs() <= 1e-12
  claim (length_of(x, y) - length).abs() <= 0.0006

  prove x.abs() <= 23.0 and y.abs() <= 23.0

  spec exact = unit * length
  prove (exact.length_squared() - length * length).abs() <= 1e-9
  prove (x * x + y * y - exact.length_squared()).abs() <= 1e-9
  length_squares(x, y)
  roots_keep_order(length, length_of(x, y))
  roots_keep_order(length_of(x, y), length)
}

pub proof fn short_move_ends_somewhere(from: Point, to: Point) {
  require is_near_seat(from), distance(from, to) <= 2.0
  claim to.is_finite()
}

proof fn length_squares(x: F64, y: F64) {
  require x.abs() <= 400.0, y.abs() <= 400.0
  claim 0.0 <= length_of(x, y) <= 570.0
  claim (length_of(x, y) * length_of(x, y) - (x * x + y * y)).abs() <= 1e-9
}

proof fn roots_keep_order(small: F64, large: F64) {
  require small.abs() <= 600.0, 0.0 <= large <= 600.0, small * small <= large * large + 1e-7
  claim small <= large + 0.0005

  if small > large + 0.0005 {
    prove (small - large) * (small + large) >= 2e-7
    prove ((small - large) * (small + large) - (small * small - large * large)).abs() <= 1e-8
  }
}
