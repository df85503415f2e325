// The room that a sitter takes up, and where that leaves a coin.
import ./lengths { scaling_sets_length }
import ./plane { Point, point }
import ./sitter { Sitter }
import ./yardstick { is_at_side_of, is_inside }

// The nearest place outside an obstacle, and the way that its side faces there.
pub data Contact { edge: Point, outward: Point }

// The part of a sitter's side that's nearest to a place that they cover.
pub fn side_near(sitter: Sitter, at: Point) -> Contact {
  proved require sitter.covers(at)
  claim is_at_side_of(sitter, result.edge) and not is_inside(sitter, result.edge)

  // The widest body spreads 22 from its spine, so its side is far from the arms and other cushions.
  claim (result.edge.x - sitter.at().x).abs() <= 23.0
  claim min(at.y, sitter.at().y) <= result.edge.y <= sitter.at().y + 23.0

  spine = sitter.spine_near(at)
  outward = way_out(sitter, at - spine)
  edge = spine + outward * sitter.girth()

  // The prover finds its way without these two, but slowly.
  prove 0.0 <= sitter.girth() <= 22.0 and 40.0 <= spine.x <= 280.0
  prove (edge.x - spine.x - outward.x * sitter.girth()).abs() <= 1e-12
  spec offset = edge - sitter.spine_near(edge)
  proof scaling_sets_length(outward, sitter.girth(), offset.x, offset.y)
  Contact { edge, outward }
}

// The spine runs from back to front, so a coin that's right on it has to go sideways. It goes away
// from the snacks, since the pocket is on that side.
fn way_out(sitter: Sitter, offset: Point) -> Point {
  proved require offset.x.abs() <= 23.0, 0.0 <= offset.y <= 23.0
  claim result.x.abs() <= 1.01 and 0.0 <= result.y <= 1.01
  claim (result.length_squared() - 1.0).abs() <= 1e-12
  claim if offset.y == 0.0 { result.y == 0.0 }

  length = offset.length()
  if length < 1e-6 { point(-sitter.snack_side(), 0.0) } else { offset / length }
}

// A place at one sitter's side is outside anyone who's narrower, or on another cushion.
pub proof fn side_clears_others(sitter: Sitter, other: Sitter, at: Point) {
  require not is_inside(sitter, at), (at.x - sitter.at().x).abs() <= 23.0, 0.0 <= at.y <= 43.0
  require other.cushion != sitter.cushion or other.girth() <= sitter.girth()
  claim not is_inside(other, at)

  if other.cushion == sitter.cushion {
    prove identical(other.spine_near(at), sitter.spine_near(at))
    prove other.girth() - 0.001 <= sitter.girth() - 0.001
  } else {
    prove 50.0 <= (at.x - other.at().x).abs() <= 300.0
  }
}
