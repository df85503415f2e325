// The canvas on which the evening is played.
import browser
import ./controls
import ./double_press
import ./game
import ./goal { Goal }
import ./picture/camera { Frame, unproject }
import ./picture/easel
import ./picture/scene { draw_scene, focus_of }
import ./remarks { move_warning }
import ./rules/plane { Point, point }
import ./sound

live is_before_first_roll = game.evening.day == :monday
  and game.evening.show_number == 0
  and game.evening.phase is :choosing(_)

fn in_window(event: PointerEvent) -> Point { point(event.client_x, event.client_y) }

pub view Stage() {
  // Where each pointer is held in the window, in the order that they came down. The last one leads
  // the coin, and what's under it changes as the cushions, the camera and the canvas move.
  var pressed = Map<Int, Point>()

  // The canvas can't hear a pointer that's let go while a dialog covers it.
  task release_on_pause {
    run while game.is_paused

    @pressed.clear()
  }

  fn paint(canvas: HTMLCanvasElement) {
    pen = canvas.get_context("2d") else return
    var focus_x = 0.0, clock = game.evening.clock
    loop {
      // The clock goes back when the guide starts an evening afresh, and the camera then cuts.
      if focus_of(game.evening) is some(focus) {
        focus_x += (focus.x - focus_x) * min(4.0 * (game.evening.clock - clock).abs(), 1.0)
      }

      clock = game.evening.clock
      frame = Frame(easel.size_of(canvas), focus_x)
      pointer = @pressed.values().last().map(at => frame.to_scene(easel.pixel_under(canvas, at)))
      controls.point_at(pointer.map(at => unproject(game.evening.sofa.seat, at)))
      easel.set_up(pen, frame)
      draw_scene(pen, frame, game.evening, game.steer())
      _ = await Window.next_frame()
    }
  }

  fn press(event: PointerEvent) {
    if event.button != 0 { return }
    @pressed[event.id] = in_window(event)
    if not double_press.is_seat_guarded { game.launch() }
  }

  fn release(event: PointerEvent) {
    @pressed.retain((id, _) => id != event.id)
    sound.wake()
  }

  fn take_back() {
    double_press.guard_seat()
    game.take_back()
  }

  <div class="stage">
    <canvas
      role="img"
      aria-label="A coin on a sofa"
      on.mount={await paint(element)}
      on.pointerdown={press(event)}
      on.pointermove={if @pressed.has(event.id) { @pressed[event.id] = in_window(event) }}
      on.pointerup={release(event)}
      on.pointercancel={release(event)}
      on.contextmenu.prevent={}
    ></canvas>
    <div class="notices">
      <Goal/>
      // A narrow screen may show neither the mover nor where they're going.
      if game.evening.coming_move() is some(move) {
        <p class="move" role="alert">{move_warning(move)}</p>
      }
    </div>
    if game.evening.offers_take_back() {
      <button class="take-back" on.click={take_back()}>"Take it back"</button>
    }
    if @is_before_first_roll {
      <p class="hint">
        <strong>"Press and hold on the seat"</strong>
        " to lead the coin into the gold crack."
        <span class="wide-only">
          " Or roll with " <kbd>"Space"</kbd> " and lean with " <kbd>"←"</kbd> " " <kbd>"→"</kbd>
        </span>
      </p>
    }
  </div>
}
