// The end of the evening.
import browser
import ./game
import ./picture/camera { Frame }
import ./picture/cutaway { draw_cutaway }
import ./picture/easel
import ./picture/heap { Heap }
import ./picture/lost_things { LostThing, has_room_for_captions }
import ./results
import ./rules/plane { Point }
import ./savings
import ./statement { Receipt, Statement }

// By this time the last of tonight's coins has landed.
const settled_seconds = 6.0

// All that the cutaway's picture depends on.
data Drawing { seconds: F64, size: Point, coin_count: Int, things: List<LostThing> }

pub view Ending() {
  <div class="ending">
    // This comes first, since on a phone the statement has to be scrolled to.
    if not results.was_saved {
      <p class="warning" role="alert">
        "This result couldn't be saved, and will be lost when the page closes."
      </p>
    }
    <Cutaway/>
    <Receipt/>
    <Statement/>
  </div>
}

view Cutaway() {
  live outcomes = game.evening.outcomes
  live heap = Heap(savings.hoard.coins, @outcomes)
  live things =
    LostThing.all.filter(thing => thing.day.map(day => results.so_far.stars(day) > 0) else true)
  var is_captioned = true

  // What the canvas holds. A browser that resets its graphics gives it back empty.
  var drawn: Drawing? = none

  // A hoard can have thousands of coins, so it's only drawn again if something has changed.
  fn paint(canvas: HTMLCanvasElement) {
    pen = canvas.get_context("2d") else return
    canvas.on_contextrestored(_ => @drawn = none)
    start = await Window.next_frame()
    var now = start
    loop {
      wanted = Drawing {
        seconds: min((now - start) / 1000.0, settled_seconds),
        size: easel.size_of(canvas),
        coin_count: @heap.coins.size,
        things: @things,
      }

      if @drawn != wanted {
        frame = Frame.whole(wanted.size)
        easel.set_up(pen, frame)
        draw_cutaway(pen, frame, @heap, @things, wanted.seconds)
        @drawn = wanted
        @is_captioned = has_room_for_captions(frame)
      }

      now = await Window.next_frame()
    }
  }

  <div class="cutaway">
    <canvas
      role="img"
      aria-label="The sofa cut open, with {@heap.coins.size} coins inside"
      on.mount={await paint(element)}
    ></canvas>
  </div>
  <ol class="lost-things" class.sr-only={@is_captioned} aria-label="Lost things">
    for thing in @things { <li>{thing.caption}</li> }
  </ol>
}
