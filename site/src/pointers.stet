// The mouse and the fingers that are held on the picture, and where on the seat they aim.
import browser
import ./controls
import ./game
import ./picture/camera { Frame, unproject }
import ./picture/easel
import ./rules/plane { Point, point }

// Where each pointer is held in the window, in the order that they came down.
var held = Map<Int, Point>()

// The canvas can't hear a pointer that's let go while a dialog covers it, or after it has gone.
task forget_when_unheard {
  run while game.is_paused or game.is_over

  @held.clear()
}

pub fn hold(event: PointerEvent) { @held[event.id] = point(event.client_x, event.client_y) }

pub fn follow(event: PointerEvent) {
  if @held.has(event.id) { hold(event) }
}

pub fn release(event: PointerEvent) { @held.retain((id, _) => id != event.id) }

// The last pointer to come down leads the coin. Call this every frame, since what's under it
// changes as the cushions, the camera and the canvas move.
pub fn aim(canvas: HTMLCanvasElement, frame: Frame) {
  in_scene = @held.values().last().map(at => frame.to_scene(easel.pixel_under(canvas, at)))
  controls.point_at(in_scene.map(at => unproject(game.evening.sofa.seat, at)))
}
