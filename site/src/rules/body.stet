// The room that a sitter takes up, and where that leaves a coin.
import ./plane { Point, point }
import ./sitter { Sitter }

// The nearest place outside an obstacle, and the way that its side faces there.
pub data Contact { edge: Point, outward: Point }

// A coin that's held at someone's side may be a hair inside them, because of rounding.
pub spec fn is_inside(sitter: Sitter, at: Point) -> Bool {
  (at - sitter.spine_near(at)).length() < sitter.girth() - 0.001
}

// The part of a sitter's side that's nearest to a place that they cover.
pub fn side_near(sitter: Sitter, at: Point) -> Contact {
  spine = sitter.spine_near(at)
  outward = way_out(sitter, at - spine)
  Contact { edge: spine + outward * sitter.girth(), outward }
}

// The spine runs from back to front, so a coin that's right on it has to go sideways. It goes
// toward the snacks, which are never on the side of an arm.
fn way_out(sitter: Sitter, offset: Point) -> Point {
  length = offset.length()
  if length < 1e-6 { point(sitter.snack_side(), 0.0) } else { offset / length }
}
