// The end of the evening.
import browser
import ./game
import ./picture/camera { Frame }
import ./picture/cutaway { draw_cutaway }
import ./picture/easel
import ./picture/heap { Heap }
import ./rules/plane { Point }
import ./savings
import ./statement { Receipt, Statement }

// By this time the last of tonight's coins has landed.
const settled_seconds = 6.0

pub view Ending() {
  <div class="ending">
    <Cutaway/>
    <Receipt/>
    <Statement/>
  </div>
}

view Cutaway() {
  live outcomes = game.evening.outcomes
  live heap = Heap(savings.hoard.coins, @outcomes)

  // A hoard can have thousands of coins, so it's only drawn again if something has changed.
  fn paint(canvas: HTMLCanvasElement) {
    pen = canvas.get_context("2d") else return
    start = await Window.next_frame()
    var now = start, drawn: (F64, Point, Int)? = none
    loop {
      seconds = min((now - start) / 1000.0, settled_seconds)
      size = easel.size_of(canvas)
      if drawn != some((seconds, size, @heap.coins.size)) {
        frame = Frame.whole(size)
        easel.set_up(pen, frame)
        draw_cutaway(pen, frame, @heap, seconds)
        drawn = (seconds, size, @heap.coins.size)
      }

      now = await Window.next_frame()
    }
  }

  <div class="cutaway">
    <canvas
      role="img"
      aria-label="The sofa cut open, with {@heap.coins.size} coins inside"
      on.mount={await paint(element)}
    ></canvas>
  </div>
}
