// A tick of a roll, in which the sofa carries the coin, and it may then fall or be grabbed.
import ./fate { Fate, fall, is_fair, may_stay }
import ./plane { point }
import ./roller { Roller, turned_lawfully }
import ./sitter { Sitter }
import ./sofa { Sofa, may_grab, traveled_or_was_held, was_reaching }
import ./turning { Lean }
import ./yardstick { distance, has_room, is_nearly_on_seat, must_bank }

// Rolls the coin for one tick, and returns its fate if it leaves the seat.
pub fn roll(edit sofa: Sofa, edit roller: Roller, steer: Lean) -> Fate? {
  proved require is_nearly_on_seat(sofa.sitters, roller.at, roller.coin.radius)

  claim roller.coin == old roller.coin and turned_lawfully(old roller, roller)
  claim traveled_or_was_held(old roller, roller, sofa.sitters)
  claim has_room(sofa.sitters, roller.at, roller.coin.radius)
  claim distance(old roller.at, roller.at) <= 2.0
  claim if result is some(fate) {
    is_fair(fate, roller.at, sofa.seat, sofa.sitters)
  } else {
    may_roll_on(roller, sofa)
  }

  claim if result is some(:grabbed(who)) { was_reaching(old sofa.sitters, who) }
  claim every sitter in sofa.sitters {
    sitter.hand is :resting | :withdrawing(_, _, _) or may_grab(sitter, roller)
  }

  // From the moment that a coin lies flat, nobody takes it or goes for it.
  claim if roller.wobble >= 1.0 {
    result is not some(:grabbed(_)) and is_left_alone(sofa.sitters)
  }

  // No hand takes a coin that a crack would have had.
  claim (result is some(:banked(_)))
    == must_bank(sofa.seat.cracks, roller.coin, roller.at, speed_across(roller))

  sofa.carry(edit roller, steer)
  velocity = if roller.is_flat() { point(0.0, 0.0) } else { roller.velocity() }
  fate = fall(roller.coin, roller.at, velocity, sofa.seat, sofa.sitters)
  rolls_on = fate is none and not roller.is_flat()
  if sofa.watch(if rolls_on { roller } else { none }) is some(who) { return :grabbed(who) }
  fate
}

pub spec fn is_left_alone(sitters: [Sitter]) -> Bool {
  every sitter in sitters { sitter.hand is :resting | :withdrawing(_, _, _) }
}

spec fn speed_across(roller: Roller) -> F64 {
  if roller.wobble >= 1.0 { 0.0 } else { roller.heading.cos() * roller.speed }
}

pub spec fn may_roll_on(roller: Roller, sofa: Sofa) -> Bool {
  may_stay(roller.coin, roller.at, speed_across(roller), sofa.seat, sofa.sitters)
}
