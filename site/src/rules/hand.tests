import ./plane { point }
import ./turning { Lean }

const origin = point(0.0, 0.0)
const awake = Sight { from: origin, facing: point(0.0, 1.0), are_eyes_open: true, reach: 60.0 }

fn grabs_for(sight: Sight, x: F64, y: F64) -> Bool {
  var hand = Hand.resting
  for _ in 0..60 {
    _ = hand.follow(sight, 0.3, Roller(:penny, point(x, y), 0.0))
  }

  hand is :grabbing(_, _)
}

// Rolls a dime away from the sitter, and steers it once the hand is on its way.
fn is_caught(steer: Lean) -> Bool {
  var hand = Hand.resting, roller = Roller(:dime, point(0.0, 15.0), 1.57)
  for _ in 0..120 {
    roller.roll(if hand is :grabbing(_, _) { steer } else { 0.0 }, origin, is_on_crumbs: false)
    if hand.follow(awake, 0.3, roller) { return true }
  }

  false
}

test "a sitter grabs for a coin that's in view and within reach" {
  expect grabs_for(awake, 0.0, 60.0) and grabs_for(awake, 30.0, 40.0)
  expect grabs_for(awake, -30.0, 40.0)
}

test "a coin is safe out of reach, off to the side, behind, or from shut eyes" {
  expect not grabs_for(awake, 0.0, 60.5)
  expect not grabs_for(awake, 35.0, 40.0) and not grabs_for(awake, 0.0, -20.0)
  expect not grabs_for(Sight { ..awake, are_eyes_open: false }, 0.0, 30.0)
}

test "a coin that holds its line is caught, and one that swerves gets away" {
  expect is_caught(0.0) and not is_caught(1.0)
}

test "a grab stops when the coin leaves the sitter's view" {
  var hand = Hand.grabbing(point(30.0, 40.0), grab_seconds)
  expect not hand.follow(awake, 0.3, Roller(:penny, point(35.0, 40.0), 0.0))
  expect hand is :withdrawing(_, _, none)
}

test "a hand stops at the end of its reach, though the coin is heading further" {
  var hand = Hand.noticing(0.3)
  _ = hand.follow(awake, 0.3, Roller(:penny, point(30.0, 40.0), 0.9273))
  expect hand is :grabbing(target, _) and (target - point(36.0, 48.0)).length() < 0.001
}

test "a hand that has missed has to come all the way back before it tries again" {
  var hand = Hand.grabbing(point(30.0, 40.0), grab_seconds)
  roller = Roller(:penny, point(0.0, 40.0), 0.0)
  for _ in 0..165 {
    expect not hand.follow(awake, 0.3, roller) and not hand.is_after_coin()
  }

  for _ in 0..10 { _ = hand.follow(awake, 0.3, roller) }
  expect hand is :noticing(_)
}
