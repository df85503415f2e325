// The shape of the seat at one moment: four cushions, the valleys in them, and the cracks between.
import math { pi }
import ./coin { Coin }
import ./crumbs { Crumbs }
import ./plane { Point, point, ramp }

pub const cushion_count = 4
pub const cushion_width = 80.0
pub const seat_width = cushion_width * F64(cushion_count)
pub const seat_depth = 120.0

// A crack opens along this much of its seam, to either side of its middle.
pub const crack_half_length = 24.0
pub const crack_half_width = 3.6

// A coin carries over a crack if its radius times its speed across it is more than this.
const carry = 66.0

pub table Seam | x: F64 | y: F64 {
  left         | 80.0   | 76.0
  middle       | 160.0  | 68.0
  right        | 240.0  | 76.0
}

// `gape` is 0 when the crack is shut, and 1 when it's wide open.
pub data Crack { seam: Seam, gape: F64 = 0.0 }

pub fn Crack.is_open(self) -> Bool { @gape >= 0.5 }

pub fn Crack.is_under(self, at: Point) -> Bool {
  (at.x - @seam.x).abs() <= crack_half_width and (at.y - @seam.y).abs() <= crack_half_length
}

// A crack is a slot, so a coin has to run along it, or else cross it slowly.
pub fn Crack.swallows(self, coin: Coin, at: Point, velocity: Point) -> Bool {
  @is_open() and @is_under(at) and velocity.x.abs() * coin.radius <= carry
}

// An open crack draws the cloth beside it down into a trough.
fn Crack.sag(self, at: Point) -> F64 {
  across = ramp((at.x - @seam.x).abs(), 13.0, 0.0)
  along = ramp((at.y - @seam.y).abs(), crack_half_length + 12.0, crack_half_length - 10.0)
  1.6 * @gape * across * along
}

pub data Valley { at: Point, depth: F64, spread: F64 }

pub fn Valley.sag(self, at: Point) -> F64 {
  @depth * (-(at - @at).length_squared() / (@spread * @spread)).exp()
}

pub data Seat { valleys: List<Valley>, cracks: List<Crack>, crumbs: List<Crumbs> = [] }

pub fn Seat.empty() -> Seat {
  Seat { valleys: [], cracks: Seam.all.map(seam => Crack { seam }) }
}

pub fn Seat.height(self, at: Point) -> F64 {
  plumpness = 1.2 * (pi * at.x / cushion_width).sin().abs()
  plumpness - @valleys.sum(valley => valley.sag(at)) - @cracks.sum(crack => crack.sag(at))
}

pub fn Seat.has_crumbs(self, at: Point) -> Bool { @crumbs.any(patch => patch.covers(at)) }

// Points uphill, and is longer where the seat is steeper.
pub fn Seat.slope(self, at: Point) -> Point {
  (across, along) = (point(0.5, 0.0), point(0.0, 0.5))
  point(@height(at + across) - @height(at - across), @height(at + along) - @height(at - along))
}
