// What the player is holding down, and the lean that it adds up to.
import ./rules/plane { Point }
import ./rules/roller { Roller }
import ./rules/turning { Lean }

pub type Control = keyboard(code: Text) | button(pointer: Int) | focused_button

// Each key or button that's down, and the way that it leans the coin.
var held = Map<Control, F64>()

// The place on the seat that the pointer is held on.
var target: Point? = none

pub fn hold(control: Control, lean: Lean) { @held[control] = lean }

pub fn release(control: Control) { _ = @held.swap_remove(control) }

pub fn release_all() { @held.clear() }

pub fn release_buttons() { @held.retain((control, _) => control is :keyboard(_)) }

pub fn is_held(lean: Lean) -> Bool { @held.any((_, other) => other == lean) }

pub fn point_at(place: Point?) { @target = place }

pub fn steer(roller: Roller) -> Lean {
  if @held.is_empty() and @target is some(place) { return roller.lean_toward(place) }
  @held.values().sum().clamp(-1.0, 1.0)
}

pub table lean_for_key(code: Str) -> Lean? {
  "ArrowLeft" or "KeyA"  => -1.0
  "ArrowRight" or "KeyD" => 1.0
  else                   => none
}
