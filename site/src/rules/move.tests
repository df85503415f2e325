import random
import ./day { Day }
import ./evening { Evening, one_coin_evening, with_flat_coins }
import ./plane { point }
import ./rule_helpers { acrosses, forwards, lying, places, step_smoothly, walt_in }

test "Friday warns of Walt's move for a second, and he then eases aside a coin that's there" {
  at = point(200.0 + acrosses[each(0..5)], forwards[each(0..5)])
  var evening = with_flat_coins(one_coin_evening(0, :dime, day: :friday), [lying(:half, at)])
  for ticks in 1..=720 {
    step_smoothly(edit evening, 0.0)
    expect (evening.coming_move() == Move { who: :walt, from: 1, to: 2 }) == (480 <= ticks < 600)
    if 70 <= ticks < 600 {
      expect walt_in(evening).is_seated() and walt_in(evening).cushion == 1
    }

    if ticks == 600 {
      expect not walt_in(evening).is_seated() and evening.flat_coins[0].at == at
    }
  }

  expect walt_in(evening).is_seated() and walt_in(evening).cushion == 2
  expect places(evening)[0].1 != at
}

// This watches the sitters themselves, while the rolls and the shows end at any moment.
test "each move in a show has had a second's warning, and each warning comes true" (seed: u64) {
  set_time_limit(120s)
  var rng = random.new(seed), evening = Evening(Day.all[4 + rng.below(3)])
  var warned = 0, ticks_in_show = 0, promised: Move? = none, moves = 0
  while evening.phase is not :over {
    if rng.below(400) == 0 { evening.launch() }
    before = copy evening
    evening.step(evening.roller().map(roller => roller.lean_toward(point(160.0, 60.0))) else 0.0)
    ticks_in_show = if evening.show_number == before.show_number { ticks_in_show + 1 } else { 0 }
    if ticks_in_show == 0 { expect promised is none and evening.coming_move() is none }

    for index, sitter in evening.sofa.sitters {
      if ticks_in_show > 1 and before.sofa.sitters[index].is_seated() and not sitter.is_seated() {
        expect warned == 120 and promised?.who == sitter.who and promised?.from == sitter.cushion
      }

      if promised is some(move) and move.who == sitter.who and move.to == sitter.cushion {
        promised = none
        moves += 1
      }
    }

    warned = if evening.coming_move() is none { 0 } else { warned + 1 }
    if warned == 1 { promised = evening.coming_move() }
  }

  expect promised is none and moves > 0
}
