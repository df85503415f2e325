// The room that a sitter takes up, and where that leaves a coin.
import ./coin { Radius }
import ./lengths { scaling_sets_length, shorter_sides_are_shorter, triangle }
import ./plane { Point, point }
import ./sitter { Sitter }
import ./yardstick {
  distance, distance_from_spine, girth_of, hips_of, is_at_side_of, is_deep_inside, is_inside,
  is_near_seat, is_nearly_on_seat, is_on_seat, spread_slowly,
}

// The nearest place outside an obstacle, and the way that its side faces there.
pub data Contact { edge: Point, outward: Point }

// The part of a sitter's side that's nearest to a place that they cover.
pub fn side_near(sitter: Sitter, at: Point) -> Contact {
  proved require sitter.covers(at)
  claim is_at_side_of(sitter, result.edge) and not is_inside(sitter, result.edge)

  // The coin is put out by no more than it had gone in.
  claim if is_near_seat(at) {
    distance(at, result.edge) <= girth_of(sitter) - distance_from_spine(sitter, at) + 0.005
  }

  // The widest body spreads 22 from its spine, so its side is far from the arms and other cushions.
  claim (result.edge.x - sitter.at().x).abs() <= 23.0
  claim min(at.y, sitter.at().y) <= result.edge.y <= sitter.at().y + 23.0

  spine = sitter.spine_near(at)
  outward = way_out(sitter, at - spine)
  edge = spine + outward * sitter.girth()

  // The prover finds its way without these two, but slowly.
  prove 0.0 <= sitter.girth() <= 22.0 and 40.0 <= spine.x <= 280.0
  prove (edge.x - spine.x - outward.x * sitter.girth()).abs() <= 1e-12
  spec offset = edge - sitter.spine_near(edge)
  proof scaling_sets_length(outward, sitter.girth(), offset.x, offset.y)
  proof if is_near_seat(at) { way_out_is_shortest(at, spine, outward, sitter.girth()) }
  Contact { edge, outward }
}

// The spine runs from back to front, so a coin that's right on it has to go sideways. It goes away
// from the snacks, since the pocket is on that side.
fn way_out(sitter: Sitter, offset: Point) -> Point {
  proved require offset.x.abs() <= 23.0, 0.0 <= offset.y <= 23.0
  claim result.x.abs() <= 1.01 and 0.0 <= result.y <= 1.01
  claim (result.length_squared() - 1.0).abs() <= 1e-12
  claim if offset.y == 0.0 { result.y == 0.0 }
  claim offset.length() < 1e-6 or identical(result, offset / offset.length())

  length = offset.length()
  if length < 1e-6 { point(-sitter.snack_side(), 0.0) } else { offset / length }
}

proof fn way_out_is_shortest(at: Point, spine: Point, outward: Point, girth: F64) {
  require is_near_seat(at), 40.0 <= spine.x <= 280.0, -5.0 <= spine.y <= 20.0
  require distance(spine, at) < girth <= 22.0
  require outward.x.abs() <= 1.01,
    0.0 <= outward.y <= 1.01,
    (outward.length_squared() - 1.0).abs() <= 1e-12
  require distance(spine, at) < 1e-6 or identical(outward, (at - spine) / distance(spine, at))
  claim distance(at, spine + outward * girth) <= girth - distance(spine, at) + 0.005

  spec (edge, depth) = (spine + outward * girth, girth - distance(spine, at))
  if distance(spine, at) < 1e-6 {
    scaling_sets_length(outward, girth, edge.x - spine.x, edge.y - spine.y)
    shorter_sides_are_shorter(spine.x - at.x, spine.y - at.y, at.x - spine.x, at.y - spine.y)
    triangle(at, spine, edge)
  } else {
    prove (outward.x * distance(spine, at) - (at.x - spine.x)).abs() <= 1e-13
    prove (outward.y * distance(spine, at) - (at.y - spine.y)).abs() <= 1e-13
    scaling_sets_length(outward, depth, edge.x - at.x, edge.y - at.y)
  }
}

// Those who spread slowly only just reach a coin that was outside them.
pub proof fn all_spread_slowly(before: [Sitter], after: [Sitter], at: Point, radius: Radius) {
  require after.size == before.size, is_on_seat(before, at, radius)
  require every index, sitter in after { spread_slowly(before[index], sitter) }
  claim is_nearly_on_seat(after, at, radius)

  prove every index, sitter in after { not is_deep_inside(sitter, at) } by {
    spreading_barely_covers(before[index], sitter, at)
  }
}

proof fn spreading_barely_covers(before: Sitter, after: Sitter, at: Point) {
  require spread_slowly(before, after), is_near_seat(at), not is_inside(before, at)
  claim not is_deep_inside(after, at)

  if after.cushion == before.cushion {
    prove identical(distance_from_spine(after, at), distance_from_spine(before, at))
  } else {
    prove distance_from_spine(after, at) >= 0.0
  }
}

// A stride of 0.59 takes a coin at most that much further into a sitter, and it's put out again by
// no more than it's in. With the sitter's own 0.37, the whole move is about 1.55.
pub proof fn put_out_nearby(sitter: Sitter, from: Point, at: Point, edge: Point) {
  require is_near_seat(from), is_near_seat(at), is_near_seat(edge)
  require not is_deep_inside(sitter, from), distance(from, at) <= 0.6
  require distance(at, edge) <= girth_of(sitter) - distance_from_spine(sitter, at) + 0.005
  claim distance(from, edge) <= 1.6

  prove 0.0 <= girth_of(sitter) <= 22.0

  depth_changes_slowly(sitter, from, at)
  triangle(from, at, edge)
}

// A place that's close to one that was barely inside a sitter can't be far inside them.
proof fn depth_changes_slowly(sitter: Sitter, from: Point, to: Point) {
  require is_near_seat(from), is_near_seat(to)
  claim distance_from_spine(sitter, from)
    <= distance_from_spine(sitter, to) + distance(from, to) + 0.005
  claim 0.0 <= distance_from_spine(sitter, from) <= 600.0
    and 0.0 <= distance_from_spine(sitter, to) <= 600.0

  spec spine = Point { x: hips_of(sitter).x, y: min(to.y, 20.0) }
  shorter_sides_are_shorter(
    from.x - spine.x,
    from.y - min(from.y, 20.0),
    from.x - spine.x,
    from.y - spine.y,
  )
  shorter_sides_are_shorter(from.x - to.x, from.y - to.y, to.x - from.x, to.y - from.y)
  triangle(spine, to, from)
}

// A place at one sitter's side is outside anyone who's narrower, or on another cushion.
pub proof fn side_clears_others(sitter: Sitter, other: Sitter, at: Point) {
  require not is_inside(sitter, at), (at.x - sitter.at().x).abs() <= 23.0, 0.0 <= at.y <= 43.0
  require other.cushion != sitter.cushion or other.girth() <= sitter.girth()
  claim not is_inside(other, at)

  if other.cushion == sitter.cushion {
    prove identical(other.spine_near(at), sitter.spine_near(at))
    prove other.girth() - 0.001 <= sitter.girth() - 0.001
  } else {
    prove 50.0 <= (at.x - other.at().x).abs() <= 300.0
  }
}
