// Someone who can't settle, and goes back and forth between two cushions all through a show.
import ./character { Character }
import ./plane { ticks_per_second }
import ./sitter { Cushion }

const stay_ticks = 5 * ticks_per_second
const warning_ticks = ticks_per_second

pub data Move { who: Character, from: Cushion, to: Cushion } where from != to

// Where they belong, this many ticks into the show.
pub fn Move.cushion_at(self, ticks: Size) -> Cushion {
  if ticks / stay_ticks % 2 == 0 { @from } else { @to }
}

// The move there or back that they're about to make.
pub fn Move.coming_at(self, ticks: Size) -> Move? {
  if ticks % stay_ticks < stay_ticks - warning_ticks { return none }
  if @cushion_at(ticks) == @from { self } else { Move { who: @who, from: @to, to: @from } }
}

// There's a warning just when they'll belong somewhere else in a second, and it says where.
pub proof fn warns_for_a_second(move: Move, now: Size, later: Size) {
  require later == now + 120
  claim (move.coming_at(now) is not none) == (move.cushion_at(later) != move.cushion_at(now))
  claim if move.coming_at(now) is some(coming) {
    coming.who == move.who
      and coming.from == move.cushion_at(now)
      and coming.to == move.cushion_at(later)
  }
}
