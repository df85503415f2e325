import browser
import widgets/shortcuts { Command }
import ./controls
import ./game
import ./rules/turning { Lean }
import ./sound

pub type Order = roll | choose(Size) | take_back | pause | guide | mute

pub const commands: List<Command<Order>> = [
  Command { id: Order.roll, label: "Roll the coin", keys: "space" },
  Command { id: Order.choose(0), label: "Choose the first coin", keys: "1" },
  Command { id: Order.choose(1), label: "Choose the second coin", keys: "2" },
  Command { id: Order.choose(2), label: "Choose the third coin", keys: "3" },
  Command { id: Order.take_back, label: "Take a lost roll back", keys: "r" },
  Command { id: Order.pause, label: "Pause", keys: "p" },
  Command { id: Order.guide, label: "Open the TV guide", keys: "g" },
  Command { id: Order.mute, label: "Turn the sound off or on", keys: "m" },
]

var listener = shortcuts.Listener()

// Whether a button has been clicked or tapped since Tab was last used. The browser's
// :focus-visible can't tell, since it turns on at any key.
var was_button_clicked = false

// The keys that lean are held down, so they can't be shortcuts.
pub fn press(key: KeyEvent) {
  hear_tab(key)
  if is_space_on_tabbed_button(key) { return }

  // The statement needs these keys for its button and for scrolling.
  if game.is_over and key.code is "Space" | "ArrowLeft" | "ArrowRight" { return }

  if controls.lean_for_key(key.code) is some(lean) and not (key.ctrl or key.alt or key.meta) {
    key.prevent_default()
    controls.hold(:keyboard(key.code), lean)
  } else if @listener.press(key, commands) is some(order) and not key.repeat {
    obey(order)
  }
}

pub fn release(key: KeyEvent) {
  // A Tab that comes in from the browser's own bar is only heard as it's let go.
  hear_tab(key)
  controls.release(:keyboard(key.code))
}

pub fn hear_pointer(event: PointerEvent) {
  if is_on_button(event.handle) { @was_button_clicked = true }
}

// Tab doesn't move the game's focus while a dialog is open, and with Ctrl it changes the page.
fn hear_tab(key: KeyEvent) {
  if key.key == "Tab" and not game.is_paused and not key.ctrl { @was_button_clicked = false }
}

// That Space is the button's own. The browser clicks it, unless it has one of the handlers below.
fn is_space_on_tabbed_button(key: KeyEvent) -> Bool {
  key.key == " " and not @was_button_clicked and is_on_button(key.handle)
}

fn is_on_button(event: EventHandle) -> Bool {
  browser.event_of(event)?.target?.as<Element>()?.closest("button") is not none
}

// The moment of a roll matters, so this doesn't wait for Space to come up, as a click would.
pub fn roll_by_space(key: KeyEvent) {
  if not is_space_on_tabbed_button(key) { return }
  key.prevent_default()
  if not key.repeat { game.launch() }
}

pub fn lean_by_space(key: KeyEvent, lean: Lean) {
  if is_space_on_tabbed_button(key) { controls.hold(:focused_button, lean) }
}

fn obey(order: Order) {
  match order {
    :roll => game.launch()
    :choose(index) => game.choose(index)
    :take_back => game.take_back()
    :pause => game.pause(:help)
    :guide => game.pause(:guide)
    :mute => sound.toggle()
  }
}
