// The ways in which a coin leaves the seat for good.
import ./character { Character }
import ./coin { Coin }
import ./plane { Point }
import ./seat { Seam, Seat, seat_depth }
import ./sitter { Sitter, pocket_radius }
import ./yardstick {
  is_in_pocket_of, is_open_under, is_over, is_past_the_front, must_bank, sees_and_reaches,
}

pub type Fate = banked(Seam) | pocketed(Character) | grabbed(Character) | dropped

// `clock` is the seconds since the evening began, and `rolled_in` is the number of the coin's show.
pub data Outcome { coin: Coin, fate: Fate, at: Point, clock: F64, rolled_in: Size }

pub fn Outcome.cents_banked(self) -> Int {
  if @fate is :banked(_) { @coin.cents } else { 0 }
}

// Whether a coin that's at this place could meet this fate.
pub spec fn is_fair(fate: Fate, at: Point, seat: Seat, sitters: [Sitter]) -> Bool {
  match fate {
    :banked(seam) => any crack in seat.cracks { crack.seam == seam and is_open_under(crack, at) }
    :grabbed(who) => any sitter in sitters { sitter.who == who and sees_and_reaches(sitter, at) }
    :pocketed(who) => any sitter in sitters { sitter.who == who and is_in_pocket_of(sitter, at) }
    :dropped => is_past_the_front(at)
  }
}

// Whether there's nothing here for a coin to fall into or off. `across` is its speed sideways.
pub spec fn may_stay(coin: Coin, at: Point, across: F64, seat: Seat, sitters: [Sitter]) -> Bool {
  not must_bank(seat.cracks, coin, at, across)
    and not is_past_the_front(at)
    and every sitter in sitters { not is_in_pocket_of(sitter, at) }
}

// No pocket, and not the rug, can ever take a coin that's over a crack, whatever its speed.
pub proof fn no_deposit_is_lost(fate: Fate, at: Point, seat: Seat, sitters: [Sitter], seam: Seam) {
  require is_fair(fate, at, seat, sitters), is_over(seam, at)
  claim fate is :banked(_) | :grabbed(_)
  claim if fate is :banked(other) { other == seam }
}

// What a coin falls into or off at this point, if anything.
pub fn fall(coin: Coin, at: Point, velocity: Point, seat: Seat, sitters: [Sitter]) -> Fate? {
  claim (result is some(:banked(_))) == must_bank(seat.cracks, coin, at, velocity.x)
  claim if result is some(fate) {
    is_fair(fate, at, seat, sitters)
  } else {
    may_stay(coin, at, velocity.x, seat, sitters)
  }

  claim result is not some(:grabbed(_))

  if seat.cracks.first_where(crack => crack.swallows(coin, at, velocity)) is some(found) {
    return :banked(found.seam)
  }

  if sitters.first_where(sitter => is_in_pocket(at, sitter)) is some(owner) {
    return :pocketed(owner.who)
  }

  if at.y > seat_depth { :dropped } else { none }
}

fn is_in_pocket(at: Point, sitter: Sitter) -> Bool {
  claim result == is_in_pocket_of(sitter, at)

  sitter.pocket() is some(pocket) and (at - pocket).length() <= pocket_radius
}
