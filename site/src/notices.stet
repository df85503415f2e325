// What's laid over the picture. The style sheet keeps all of it off the seat.
import ./double_press
import ./game
import ./goal { Goal }
import ./remarks { move_warning }

live is_hint_shown = game.evening.day == :monday
  and game.evening.show_number == 0
  and game.evening.phase is :choosing(_)

fn take_back() {
  double_press.guard_seat()
  game.take_back()
}

pub view Notices() {
  <div class="notices">
    <Goal/>
    // A narrow screen may show neither the mover nor where they're going.
    if game.evening.coming_move() is some(move) {
      <p class="move" role="alert">{move_warning(move)}</p>
    }
  </div>
  if game.evening.offers_take_back() {
    <button class="take-back" on.click={take_back()}>"Take it back"</button>
  }
  if @is_hint_shown { <Hint/> }
}

view Hint() {
  <p class="hint">
    <strong>"Press and hold on the seat"</strong>
    " to lead the coin into the gold crack."
    <span class="wide-only">
      " Or roll with " <kbd>"Space"</kbd> " and lean with " <kbd>"←"</kbd> " " <kbd>"→"</kbd>
    </span>
  </p>
}
