// Where a coin goes in the next second, if the lean is held and nobody moves.
import ./fate { Fate, fall }
import ./plane { Point, ticks_per_second }
import ./roller { Roller }
import ./sofa { Sofa }
import ./turning { Lean }

// `dots` is the coin at every tenth tick. `exit` is how and where it leaves the seat, if it does.
pub data Forecast { dots: List<Roller>, exit: (Fate, Point)? = none }

pub fn Forecast.new(sofa: Sofa, start: Roller, steer: Lean) -> Forecast {
  var roller = start, dots = List<Roller>()
  for ticks in 1..=ticks_per_second {
    sofa.carry(edit roller, steer)
    if roller.is_rattling() { break }
    if fall(roller.coin, roller.at, roller.velocity(), sofa.seat, sofa.sitters) is some(fate) {
      return Forecast { dots, exit: (fate, roller.at) }
    }

    if ticks % 10 == 0 { dots.push(roller) }
  }

  Forecast { dots }
}
