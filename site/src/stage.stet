// The canvas on which the evening is played.
import browser
import ./game
import ./picture/camera { Frame, scene_middle }
import ./picture/easel
import ./picture/scene { draw_scene }

fn paint(canvas: HTMLCanvasElement) {
  pen = canvas.get_context("2d") else return
  loop {
    frame = Frame(easel.size_of(canvas), scene_middle)
    easel.set_up(pen, frame)
    draw_scene(pen, frame, game.evening)
    _ = await Window.next_frame()
  }
}

pub view Stage() {
  <div class="stage">
    <canvas role="img" aria-label="A sofa" on.mount={await paint(element)}></canvas>
  </div>
}
