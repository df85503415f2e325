import widgets/shortcuts { Command }
import ./controls
import ./game
import ./sound

pub type Order = roll | choose(Size) | pause | mute

pub const commands: List<Command<Order>> = [
  Command { id: Order.roll, label: "Roll the coin", keys: "space" },
  Command { id: Order.choose(0), label: "Choose the first coin", keys: "1" },
  Command { id: Order.choose(1), label: "Choose the second coin", keys: "2" },
  Command { id: Order.choose(2), label: "Choose the third coin", keys: "3" },
  Command { id: Order.pause, label: "Pause", keys: "p" },
  Command { id: Order.mute, label: "Turn the sound off or on", keys: "m" },
]

var listener = shortcuts.Listener()

// The keys that lean are held down, so they can't be shortcuts.
pub fn press(key: KeyEvent) {
  // The statement needs these keys for its button and for scrolling.
  if game.is_over and key.code is "Space" | "ArrowLeft" | "ArrowRight" { return }

  if controls.lean_for_key(key.code) is some(lean) and not (key.ctrl or key.alt or key.meta) {
    key.prevent_default()
    controls.hold(:keyboard(key.code), lean)
  } else if @listener.press(key, commands) is some(order) and not key.repeat {
    obey(order)
  }
}

pub fn release(key: KeyEvent) { controls.release(:keyboard(key.code)) }

fn obey(order: Order) {
  match order {
    :roll => game.launch()
    :choose(index) => game.choose(index)
    :pause => game.pause()
    :mute => sound.toggle()
  }
}
