// The units that all the rules share. On the seat, x runs from the left arm to the right, and y
// from the back to the front edge. An angle of zero points right, and grows clockwise as seen from
// above.
import vectors { Vec2, vec2 }

pub type Point = Vec2<F64>

// The prover can't follow `sin` and `cos`, so this is checked at run time of what they give.
pub type Direction = Point
  where it.x.abs() <= 1.01, it.y.abs() <= 1.01, (it.length_squared() - 1.0).abs() <= 1e-12

// The rules move in ticks, whatever the screen's frame rate. `tick` is how many seconds one lasts.
pub const ticks_per_second = 120
pub const tick = 1.0 / F64(ticks_per_second)

pub fn point(x: F64, y: F64) -> Point { vec2(x, y) }

pub fn direction(angle: F64) -> Point { point(angle.cos(), angle.sin()) }

// The angle from a heading to an offset. It's positive if the offset is to the right.
pub fn bearing(heading: F64, offset: Point) -> F64 {
  ahead = direction(heading)
  ahead.cross(offset).atan2(ahead.dot(offset))
}

// Moves a value one tick toward its goal. At a rate of 4, most of that takes a quarter of a second.
pub fn ease(value: F64, goal: F64, rate: F64) -> F64 { value + (goal - value) * rate * tick }

// Rises gently from 0 to 1 as the value goes from `from` to `to`.
pub fn ramp(value: F64, from: F64, to: F64) -> F64 {
  share = ((value - from) / (to - from)).clamp(0.0, 1.0)
  share * share * (3.0 - 2.0 * share)
}

expect bearing(0.0, point(1.0, 1.0)).is_near(0.785, 0.001)
expect [ramp(1.0, 2.0, 4.0), ramp(3.0, 2.0, 4.0), ramp(1.0, 4.0, 2.0)] == [0.0, 0.5, 1.0]
