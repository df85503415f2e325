// What the claims mean by their words, with the measurements written out. Nothing here calls the
// game's code or uses its constants, so a slip there can't change the claims with it.
import math { pi }
import ./character { Character }
import ./plane { Point }
import ./sitter { Sitter }

spec fn length_of(x: F64, y: F64) -> F64 { (x * x + y * y).sqrt() }

pub spec fn distance(from: Point, to: Point) -> F64 { length_of(to.x - from.x, to.y - from.y) }

// The cushions are 80 wide, and a sitter is in the middle of one, 20 from the back.
spec fn hips_of(sitter: Sitter) -> Point {
  Point { x: (F64(sitter.cushion) + 0.5) * 80.0, y: 20.0 }
}

spec fn reach_of(who: Character) -> F64 {
  match who {
    :gran => 62.0
    :walt => 72.0
    :pip => 58.0
    :cat => 54.0
  }
}

// How far a place is in front of a sitter's face. With a gaze of zero, they face the front edge.
spec fn depth_in_view(sitter: Sitter, at: Point) -> F64 {
  hips = hips_of(sitter)
  angle = pi / 2.0 - sitter.pose.gaze
  (at.x - hips.x) * angle.cos() + (at.y - hips.y) * angle.sin()
}

// They're sitting right down with their eyes open, and the place is within their arm's length and
// about 40 degrees of where they face.
pub spec fn sees_and_reaches(sitter: Sitter, at: Point) -> Bool {
  away = distance(hips_of(sitter), at)
  sitter.seated == 1.0
    and sitter.pose.eyes > 0.5
    and depth_in_view(sitter, at) >= away * 0.77
    and away <= reach_of(sitter.who)
}
