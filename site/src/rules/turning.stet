// The one law by which a coin turns.
import ./coin { Radius }

// A lean of -1 is as far to the coin's left as it goes, and 1 is as far to its right.
pub type Lean = F64 where -1.0 <= it <= 1.0

pub const min_speed = 5.0
pub const max_speed = 70.0
pub type Speed = F64 where min_speed <= it <= max_speed

const grip = 290.0

// How fast a coin turns to its right, in radians a second.
pub fn turn_rate(lean: Lean, radius: Radius, speed: Speed) -> F64 {
  claim (result * radius * speed - 290.0 * lean).abs() <= 1e-9

  // A coin never turns against its lean, and so an upright one goes straight.
  claim if lean >= 0.0 { result >= 0.0 }
  claim if lean <= 0.0 { result <= 0.0 }

  grip * lean / (radius * speed)
}

pub proof fn slower_turns_tighter(lean: Lean, radius: Radius, slow: Speed, fast: Speed) {
  require slow <= fast
  claim turn_rate(lean, radius, slow).abs() >= turn_rate(lean, radius, fast).abs()

  prove radius * slow <= radius * fast
}

pub proof fn smaller_turns_tighter(lean: Lean, small: Radius, large: Radius, speed: Speed) {
  require small <= large
  claim turn_rate(lean, small, speed).abs() >= turn_rate(lean, large, speed).abs()
}
