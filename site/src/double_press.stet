// A dialog, the ending and "Take it back" each give way to the seat at a click. If that's the first
// half of a double click, the second half lands on the seat, and mustn't spend a coin.
import ./game

pub const double_press_time = 500ms

pub live is_seat_guarded = guard_seat.running

pub action guard_seat() {
  restart if running

  await sleep(double_press_time)
}

task guard_seat_as_it_appears {
  run while not game.is_paused and not game.is_over

  guard_seat()
}
