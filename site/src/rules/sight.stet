import ./plane { Point }

// A sitter sees about 40 degrees to either side. This is that angle's cosine.
pub const view_cosine = 0.77

// What a sitter can see and reach at one moment. `facing` has a length of 1.
pub data Sight { from: Point, facing: Point, are_eyes_open: Bool, reach: F64 }

pub fn Sight.has_in_view(self, at: Point) -> Bool {
  offset = at - @from
  @are_eyes_open and offset.dot(@facing) >= offset.length() * view_cosine
}

pub fn Sight.has_in_reach(self, at: Point) -> Bool { (at - @from).length() <= @reach }

pub fn Sight.covers(self, at: Point) -> Bool { @has_in_view(at) and @has_in_reach(at) }

// The nearest that a hand can get to a point.
pub fn Sight.nearest(self, at: Point) -> Point {
  if @has_in_reach(at) { at } else { @from + (at - @from).normalize_or_zero() * @reach }
}
