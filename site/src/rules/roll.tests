import math { pi }
import ./evening { Evening }
import ./rule_helpers { waited }
import ./week/monday

// The coin stalls in front of Walt as he stretches. His eyes open, and his hand closes about when
// the coin falls flat, so one of these starts has the two happen in the same tick.
test "a hand that closes just as the coin falls flat is too late" {
  var start = waited(Evening(:monday), 7).sofa, endings = Set<(Bool, Fate?)>()
  for _ in 0..120 {
    start.shift(monday.lineup.shows[0], move_ticks: 0)
    var sofa = copy start, fate: Fate? = none
    var roller = Roller(:dime, point(290.0, 80.0), pi / 2.0, speed: 5.0)
    while fate is none and not roller.is_flat() {
      sofa.shift(monday.lineup.shows[0], move_ticks: 0)
      fate = roll(edit sofa, edit roller, 1.0)
    }

    endings.add((roller.is_flat(), fate))
  }

  expect endings.has((false, :grabbed(:walt))) and endings.has((true, none))
  expect not endings.has((true, :grabbed(:walt)))
}
