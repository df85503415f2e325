// The ways in which a coin leaves the seat for good.
import ./character { Character }
import ./coin { Coin }
import ./plane { Point }
import ./seat { Seam, Seat, seat_depth }
import ./sitter { Sitter, pocket_radius }

pub type Fate = banked(Seam) | pocketed(Character) | grabbed(Character) | dropped

// `clock` is the seconds since the evening began.
pub data Outcome { coin: Coin, fate: Fate, at: Point, clock: F64 }

pub fn Outcome.cents_banked(self) -> Int {
  if @fate is :banked(_) { @coin.cents } else { 0 }
}

// What a coin falls into or off at this point, if anything.
pub fn fall(coin: Coin, at: Point, velocity: Point, seat: Seat, sitters: [Sitter]) -> Fate? {
  claim (result is some(:banked(_)))
    == any crack in seat.cracks { crack.swallows(coin, at, velocity) }
  claim if result is some(:banked(seam)) {
    any crack in seat.cracks {
      crack.seam == seam and crack.is_open() and crack.is_under(at)
    }
  }

  claim result is not some(:grabbed(_))

  if seat.cracks.first_where(crack => crack.swallows(coin, at, velocity)) is some(found) {
    return :banked(found.seam)
  }

  if sitters.first_where(sitter => is_in_pocket(at, sitter)) is some(owner) {
    return :pocketed(owner.who)
  }

  if at.y > seat_depth { :dropped } else { none }
}

fn is_in_pocket(at: Point, sitter: Sitter) -> Bool {
  sitter.pocket() is some(pocket) and (at - pocket).length() <= pocket_radius
}
