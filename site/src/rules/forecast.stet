// Where a coin goes in the next second, if the lean is held and nobody moves.
import ./fate { Fate }
import ./plane { Point }
import ./roller { Roller }
import ./seat { seat_depth }
import ./sofa { Sofa }
import ./turning { Lean }

// `dots` is the coin at every tenth tick. `exit` is how and where it leaves the seat, if it does.
pub data Forecast { dots: List<Roller>, exit: (Fate, Point)? = none }

pub fn Forecast.new(sofa: Sofa, start: Roller, steer: Lean) -> Forecast {
  var roller = start, dots = List<Roller>()
  for _ in 0..12 {
    for _ in 0..10 { sofa.carry(edit roller, steer) }
    if roller.is_rattling() { break }
    if roller.at.y > seat_depth { return Forecast { dots, exit: (:dropped, roller.at) } }
    dots.push(roller)
  }

  Forecast { dots }
}
