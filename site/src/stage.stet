// The canvas on which the evening is played.
import browser
import ./double_press
import ./game
import ./notices { Notices }
import ./picture/camera { Frame, Pan }
import ./picture/easel
import ./picture/scene { draw_scene, focus_of }
import ./pointers
import ./sound

// The aim comes before the drawing, so that the dots show the lean that it asks for.
fn aim_and_draw_each_frame(canvas: HTMLCanvasElement) {
  pen = canvas.get_context("2d") else return
  var pan = Pan(game.evening.clock)
  loop {
    pan.follow(focus_of(game.evening), game.evening.clock)
    frame = Frame(easel.size_of(canvas), pan.x)
    pointers.aim(canvas, frame)
    easel.set_up(pen, frame)
    draw_scene(pen, frame, game.evening, game.steer())
    _ = await Window.next_frame()
  }
}

fn press(event: PointerEvent) {
  if event.button != 0 { return }
  pointers.hold(event)
  if not double_press.is_seat_guarded { game.launch() }
}

fn release(event: PointerEvent) {
  pointers.release(event)
  sound.wake()
}

pub view Stage() {
  <div class="stage">
    <canvas
      role="img"
      aria-label="A coin on a sofa"
      on.mount={await aim_and_draw_each_frame(element)}
      on.pointerdown={press(event)}
      on.pointermove={pointers.follow(event)}
      on.pointerup={release(event)}
      on.pointercancel={release(event)}
      on.contextmenu.prevent={}
    ></canvas>
    <Notices/>
  </div>
}
