// Lemmas about lengths, which allow for rounding. None of this is built.
import ./plane { Point }
import ./yardstick { distance, is_near_seat, length_of }

// A vector of length 1 that's scaled, give or take rounding, has the length that it was scaled by.
pub proof fn scaling_sets_length(unit: Point, length: F64, x: F64, y: F64) {
  require 0.0 <= length <= 22.0, unit.x.abs() <= 1.01, unit.y.abs() <= 1.01
  require (unit.length_squared() - 1.0).abs() <= 1e-12
  require (x - unit.x * length).abs() <= 1e-12, (y - unit.y * length).abs() <= 1e-12
  claim (length_of(x, y) - length).abs() <= 0.0006

  prove x.abs() <= 23.0 and y.abs() <= 23.0

  spec exact = unit * length
  prove (exact.length_squared() - length * length).abs() <= 1e-9
  prove (x * x + y * y - exact.length_squared()).abs() <= 1e-9
  length_squares(x, y)
  roots_keep_order(length, length_of(x, y))
  roots_keep_order(length_of(x, y), length)
}

pub proof fn short_move_ends_somewhere(from: Point, to: Point) {
  require is_near_seat(from), distance(from, to) <= 2.0
  claim to.is_finite()
}

// No way round is shorter than the straight one. The proof measures all three along that one.
pub proof fn triangle(a: Point, b: Point, c: Point) {
  require is_near_seat(a), is_near_seat(b), is_near_seat(c)
  claim distance(a, c) <= distance(a, b) + distance(b, c) + 0.002
  claim 0.0 <= distance(a, b) <= 570.0 and 0.0 <= distance(b, c) <= 570.0

  spec whole = distance(a, c)
  length_squares(c.x - a.x, c.y - a.y)
  length_squares(b.x - a.x, b.y - a.y)
  length_squares(c.x - b.x, c.y - b.y)
  if whole > 0.001 {
    spec unit = Point { x: (c.x - a.x) / whole, y: (c.y - a.y) / whole }
    dividing_gives_unit(c.x - a.x, c.y - a.y)
    shadow_is_shorter(unit, b.x - a.x, b.y - a.y)
    shadow_is_shorter(unit, c.x - b.x, c.y - b.y)
    shadows_add_up(unit, a, b, c)
  }
}

// Bringing a place in from beyond the back or an arm takes it no further from one that's within
// them.
pub proof fn walls_bring_closer(from: Point, at: Point, inside: Point) {
  require is_near_seat(from), is_near_seat(at), distance(from, at) <= 0.59
  require from.x <= inside.x <= at.x or at.x <= inside.x <= from.x
  require from.y <= inside.y <= at.y or at.y <= inside.y <= from.y
  claim is_near_seat(inside) and distance(from, inside) <= 0.6

  length_squares(at.x - from.x, at.y - from.y)
  shorter_sides_are_shorter(inside.x - from.x, inside.y - from.y, at.x - from.x, at.y - from.y)
}

pub proof fn shorter_sides_are_shorter(x: F64, y: F64, wide: F64, tall: F64) {
  require wide.abs() <= 340.0, x.abs() <= wide.abs() + 1e-12
  require tall.abs() <= 340.0, y.abs() <= tall.abs() + 1e-12
  claim length_of(x, y) <= length_of(wide, tall) + 0.001
}

// How far a vector goes in one direction.
spec fn shadow(unit: Point, x: F64, y: F64) -> F64 { unit.x * x + unit.y * y }

proof fn dividing_gives_unit(x: F64, y: F64) {
  require x.abs() <= 340.0, y.abs() <= 340.0, length_of(x, y) > 0.001

  spec unit = Point { x: x / length_of(x, y), y: y / length_of(x, y) }
  claim (unit.length_squared() - 1.0).abs() <= 1e-13
  claim unit.x.abs() <= 1.01 and unit.y.abs() <= 1.01
  claim (shadow(unit, x, y) - length_of(x, y)).abs() <= 1e-6
}

proof fn shadow_is_shorter(unit: Point, x: F64, y: F64) {
  require unit.x.abs() <= 1.01, unit.y.abs() <= 1.01, (unit.length_squared() - 1.0).abs() <= 1e-13
  require x.abs() <= 340.0, y.abs() <= 340.0
  claim shadow(unit, x, y) <= length_of(x, y) + 0.0005

  // The squares of the parts along and across add up to the square of the whole.
  spec along = shadow(unit, x, y)
  spec across = unit.x * y - unit.y * x
  prove (along * along + across * across - unit.length_squared() * (x * x + y * y)).abs() <= 1e-8
}

proof fn shadows_add_up(unit: Point, a: Point, b: Point, c: Point) {
  require unit.x.abs() <= 1.01, unit.y.abs() <= 1.01
  require is_near_seat(a), is_near_seat(b), is_near_seat(c)
  claim shadow(unit, c.x - a.x, c.y - a.y)
    <= shadow(unit, b.x - a.x, b.y - a.y) + shadow(unit, c.x - b.x, c.y - b.y) + 1e-9
}

proof fn length_squares(x: F64, y: F64) {
  require x.abs() <= 400.0, y.abs() <= 400.0
  claim 0.0 <= length_of(x, y) <= 570.0
  claim (length_of(x, y) * length_of(x, y) - (x * x + y * y)).abs() <= 1e-9
}

proof fn roots_keep_order(small: F64, large: F64) {
  require small.abs() <= 600.0, 0.0 <= large <= 600.0, small * small <= large * large + 1e-7
  claim small <= large + 0.0005
}
