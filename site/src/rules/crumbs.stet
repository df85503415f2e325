// An oval patch of crumbs, which slows a coin and does nothing else.
import ./plane { Point, point }
import ./seat { Seam }
import ./yardstick { is_by_a_mark, is_over }

// These are the sides of the box around the oval, which keeps off the marks and the cracks.
pub data Crumbs { left: F64, right: F64, back: F64, front: F64 }
  where left < right,
    back < front,
    20.0 <= left,
    right <= 300.0,
    is_off(:left, left, right, back),
    is_off(:middle, left, right, back),
    is_off(:right, left, right, back)

fn is_off(seam: Seam, left: F64, right: F64, back: F64) -> Bool {
  right <= seam.x - 5.0 or seam.x + 5.0 <= left or seam.y + 25.0 <= back
}

pub fn patch(across: (F64, F64), along: (F64, F64)) -> Crumbs {
  Crumbs { left: across.0, right: across.1, back: along.0, front: along.1 }
}

pub fn Crumbs.middle(self) -> Point { point(@left + @right, @back + @front) / 2.0 }

pub fn Crumbs.radii(self) -> Point { point(@right - @left, @front - @back) / 2.0 }

pub fn Crumbs.covers(self, at: Point) -> Bool {
  // They never cover a crack, or any part of a coin that's on its starting mark.
  claim if result {
    not is_by_a_mark(at) and every seam: Seam { not is_over(seam, at) }
  }

  @left <= at.x <= @right
    and @back <= at.y <= @front
    and ((at - @middle()) / @radii()).length_squared() <= 1.0
}
