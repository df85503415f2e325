import ./coin { Coin }
import ./plane { Point, tick }
import ./roller { Roller }
import ./sight { Sight }
import ./yardstick { distance }

pub const grab_seconds = 0.6
pub const withdraw_seconds = 1.4
pub const palm_radius = 7.0

pub type Hand =
  | resting
  | noticing(seconds: F64)
  | grabbing(target: Point, seconds: F64)
  | withdrawing(from: Point, seconds: F64, prize: Coin?)

pub fn Hand.is_after_coin(self) -> Bool { self is :noticing(_) | :grabbing(_, _) }

// Moves the hand for one tick, and returns whether it closed on the coin.
pub fn Hand.follow(edit self, sight: Sight, reflex: F64, roller: Roller?) -> Bool {
  claim if result or self is :grabbing(_, _) {
    roller is some(coin) and sight.has_in_view(coin.at) and sight.has_in_reach(coin.at)
  }

  // Nobody takes a coin with their eyes shut, from behind their head, or without reaching out
  // first.
  claim if result { sight.are_eyes_open and old self is :grabbing(_, _) }
  claim if result and roller is some(coin) { (coin.at - sight.from).dot(sight.facing) >= 0.0 }

  // The coin has to be under the hand, and it's that coin which the hand takes away.
  claim if result and roller is some(coin) {
    old self is :grabbing(target, _)
      and distance(target, coin.at) <= 7.0
      and self is :withdrawing(_, _, some(prize))
      and prize == coin.coin
  }

  if roller is some(coin) and sight.covers(coin.at) { return @chase(sight, reflex, coin) }
  @relax()
  false
}

fn Hand.chase(edit self, sight: Sight, reflex: F64, roller: Roller) -> Bool {
  match self {
    :resting => self = :noticing(0.0)
    :noticing(seconds) if seconds < reflex => self = :noticing(seconds + tick)
    // The hand goes for where the coin is heading, so a swerve can still dodge it.
    :noticing(_) => self = :grabbing(sight.nearest(expected_place(roller)), 0.0)
    :grabbing(target, seconds) if seconds < grab_seconds => self = :grabbing(target, seconds + tick)
    :grabbing(target, _) if (roller.at - target).length() <= palm_radius => {
      self = :withdrawing(target, 0.0, roller.coin)
      return true
    }
    else => @relax()
  }

  false
}

fn expected_place(roller: Roller) -> Point { roller.at + roller.velocity() * grab_seconds }

fn Hand.relax(edit self) {
  self = match self {
    :grabbing(target, seconds) => {
      // A hand that only got part of the way has less far to come back.
      :withdrawing(target, withdraw_seconds * max(1.0 - seconds / grab_seconds, 0.0), none)
    }
    :withdrawing(from, seconds, prize) if seconds < withdraw_seconds =>
      :withdrawing(from, seconds + tick, prize)
    else => :resting
  }
}
