// What the claims mean by their words, with the measurements written out. Nothing here calls the
// game's code or uses its constants, so a slip there can't change the claims with it.
import math { pi }
import ./character { Character }
import ./coin { Coin, Radius }
import ./plane { Point }
import ./seat { Crack, Seam }
import ./sitter { Sitter }

pub spec fn length_of(x: F64, y: F64) -> F64 { (x * x + y * y).sqrt() }

pub spec fn distance(from: Point, to: Point) -> F64 { length_of(to.x - from.x, to.y - from.y) }

// The seat is 320 by 120. This holds of no place that's far from it, or that isn't a number.
pub spec fn is_near_seat(at: Point) -> Bool { -5.0 <= at.x <= 325.0 and -5.0 <= at.y <= 125.0 }

// The cushions are 80 wide, and a sitter is in the middle of one, 20 from the back.
pub spec fn hips_of(sitter: Sitter) -> Point {
  Point { x: (F64(sitter.cushion) + 0.5) * 80.0, y: 20.0 }
}

spec fn reach_of(who: Character) -> F64 {
  match who {
    :gran => 62.0
    :walt => 72.0
    :pip => 58.0
    :cat => 54.0
  }
}

// How far a place is in front of a sitter's face. With a gaze of zero, they face the front edge.
spec fn depth_in_view(sitter: Sitter, at: Point) -> F64 {
  hips = hips_of(sitter)
  angle = pi / 2.0 - sitter.pose.gaze
  (at.x - hips.x) * angle.cos() + (at.y - hips.y) * angle.sin()
}

// They're sitting right down with their eyes open, and the place is within their arm's length and
// about 40 degrees of where they face.
pub spec fn sees_and_reaches(sitter: Sitter, at: Point) -> Bool {
  away = distance(hips_of(sitter), at)
  sitter.seated == 1.0
    and sitter.pose.eyes > 0.5
    and depth_in_view(sitter, at) >= away * 0.77
    and away <= reach_of(sitter.who)
}

// A crack runs from back to front, and is 7.2 wide and 48 long.
pub spec fn is_over(seam: Seam, at: Point) -> Bool {
  (x, y) = match seam {
    :left => (80.0, 76.0)
    :middle => (160.0, 68.0)
    :right => (240.0, 76.0)
  }

  (at.x - x).abs() <= 3.6 and (at.y - y).abs() <= 24.0
}

// A coin starts 9 from one arm or the other, and 98 from the back. None has a radius over 7.
pub spec fn is_by_a_mark(at: Point) -> Bool {
  (at.x <= 16.0 or at.x >= 304.0) and 91.0 <= at.y <= 105.0
}

pub spec fn is_open_under(crack: Crack, at: Point) -> Bool {
  crack.gape >= 0.5 and is_over(crack.seam, at)
}

// `across` is the coin's speed from side to side. Too much of it carries the coin over.
pub spec fn must_bank(cracks: [Crack], coin: Coin, at: Point, across: F64) -> Bool {
  across.abs() * coin.radius <= 66.0 and any crack in cracks { is_open_under(crack, at) }
}

// Everyone but the cat has a pocket, which lies ahead of them on the side of their snacks.
pub spec fn is_in_pocket_of(sitter: Sitter, at: Point) -> Bool {
  x = match sitter.cushion {
    0 => 62.0
    1 => 98.0
    2 => 222.0
    else => 258.0
  }

  sitter.who != :cat and sitter.seated == 1.0 and distance(Point { x, y: 44.0 }, at) <= 8.0
}

pub spec fn is_past_the_front(at: Point) -> Bool { at.y > 120.0 }

// A body spreads from a spine that runs from the sofa's back to the hips.
pub spec fn distance_from_spine(sitter: Sitter, at: Point) -> F64 {
  distance(Point { x: hips_of(sitter).x, y: min(at.y, 20.0) }, at)
}

pub spec fn girth_of(sitter: Sitter) -> F64 {
  sitter.seated * if sitter.who == :cat { 16.0 } else { 22.0 }
}

// A coin that's held at someone's side may be a hair inside them, because of rounding.
pub spec fn is_inside(sitter: Sitter, at: Point) -> Bool {
  distance_from_spine(sitter, at) < girth_of(sitter) - 0.001
}

// In a tick, nobody drops onto the seat, or changes cushions while they're on one.
pub spec fn spread_slowly(before: Sitter, after: Sitter) -> Bool {
  girth_of(after) <= 0.367 + if after.cushion == before.cushion { girth_of(before) } else { 0.0 }
}

// This is further in than a tick of sitting down can put a coin.
pub spec fn is_deep_inside(sitter: Sitter, at: Point) -> Bool {
  distance_from_spine(sitter, at) < girth_of(sitter) - 0.37
}

// Whether a coin of this radius is at a real place, outside the back, the arms and every sitter.
pub spec fn has_room(sitters: [Sitter], at: Point, radius: Radius) -> Bool {
  radius <= at.x <= 320.0 - radius
    and radius <= at.y
    and at.y.is_finite()
    and every sitter in sitters { not is_inside(sitter, at) }
}

pub spec fn is_on_seat(sitters: [Sitter], at: Point, radius: Radius) -> Bool {
  has_room(sitters, at, radius) and not is_past_the_front(at)
}

// Where a coin on the seat can find itself, once the sitters have shifted and before it has moved.
pub spec fn is_nearly_on_seat(sitters: [Sitter], at: Point, radius: Radius) -> Bool {
  radius <= at.x <= 320.0 - radius
    and radius <= at.y <= 120.0
    and every sitter in sitters { not is_deep_inside(sitter, at) }
}

pub spec fn is_at_side_of(sitter: Sitter, at: Point) -> Bool {
  girth_of(sitter) > 0.0 and (distance_from_spine(sitter, at) - girth_of(sitter)).abs() <= 0.001
}

// Whether a coin of this radius is right against the back, an arm or a sitter.
pub spec fn is_touching(sitters: [Sitter], at: Point, radius: Radius) -> Bool {
  at.x == radius
    or at.x == 320.0 - radius
    or at.y == radius
    or any sitter in sitters { is_at_side_of(sitter, at) }
}
