// What else has gone down the sofa. None of it is worth any money.
import browser
import math { tau }
import ../rules/day { Day }
import ../rules/plane { direction, point }
import ./camera { Frame }
import ./pen { Pen, box, cream, disc, gold, ink, mirrored, oval, placed, shape, stroke }

const caption_size = 19

// A caption is never shown smaller than this many of the page's pixels.
const smallest_caption = 12.0

// A thing that has a day is there once that day has a star. It's drawn under its caption.
pub table LostThing | caption: Str     | day: Day?  | x: F64 | y: F64 {
  remote            | "The remote"     | none       | 196.0  | 550.0
  sock              | "The other sock" | none       | 1076.0 | 560.0
  glasses           | "Gran's specs"   | :monday    | 205.0  | 384.0
  puzzle_piece      | "Jigsaw sky"     | :tuesday   | 350.0  | 384.0
  cookie            | "A cookie"       | :wednesday | 495.0  | 384.0
  mouse             | "A toy mouse"    | :thursday  | 640.0  | 384.0
  kazoo             | "Pip's kazoo"    | :friday    | 785.0  | 384.0
  keys              | "Walt's keys"    | :saturday  | 930.0  | 384.0
  ring              | "Gran's ring"    | :sunday    | 1075.0 | 384.0
}

pub fn has_room_for_captions(frame: Frame) -> Bool {
  F64(caption_size) * frame.zoom >= smallest_caption
}

// In a small picture each thing gets a number instead, and the page lists the captions.
pub fn draw_captions(pen: Pen, frame: Frame, things: [LostThing]) {
  for index, thing in things {
    if has_room_for_captions(frame) {
      pen.font = "bold {caption_size}px Georgia, serif"
      width = pen.measure_text(thing.caption).width + 12.0
      box(pen, thing.x - width / 2.0, thing.y - 14.0, width, 27, ink, corner: 8)
      pen.fill_style = cream
      pen.fill_text(thing.caption, thing.x, thing.y)
    } else {
      size = smallest_caption / frame.zoom
      disc(pen, thing.x, thing.y, size * 0.8, ink)
      disc(pen, thing.x, thing.y, size * 0.7, cream)
      pen.font = "bold {size.to_fixed(1)}px Arial, sans-serif"
      pen.fill_style = ink
      pen.fill_text("{index + 1}", thing.x, thing.y + size * 0.06)
    }
  }
}

pub fn draw_lost_thing(pen: Pen, thing: LostThing) {
  placed(pen, point(thing.x, thing.y + 78.0), () => {
    // The days' things hang by loose threads, above the heap.
    if thing.day is not none { stroke(pen, "M0 -56 q-5 20 0 44", 2, "#d2b476") }
    match thing {
      :remote => draw_remote(pen)
      :sock => draw_sock(pen)
      :glasses => draw_glasses(pen)
      :puzzle_piece => draw_puzzle_piece(pen)
      :cookie => draw_cookie(pen)
      :mouse => draw_mouse(pen)
      :kazoo => draw_kazoo(pen)
      :keys => draw_keys(pen)
      :ring => draw_ring(pen)
    }
  })
}

fn draw_remote(pen: Pen) {
  pen.translate(-31, -53)
  pen.rotate(-0.3)
  box(pen, -18, 0, 38, 112, "#666078", corner: 9)
  disc(pen, -6, 15, 5, "#ec6252")
  for button in 0..12 {
    disc(pen, F64(button % 3 * 10 - 9), F64(button / 3 * 14 + 38), 3, cream)
  }
}

fn draw_sock(pen: Pen) {
  stroke(pen, "M44 -42 l2 66 l-46 8", 28, "#5a8ed0")
  stroke(pen, "M32 -34 h24 M33 -19 h24", 5, cream)
}

fn draw_glasses(pen: Pen) {
  pen.rotate(0.2)
  mirrored(pen, () => {
    stroke(pen, "M0 -10 q4 0 7 5 M42 -6 l8 -20 q-2 -8 -9 -3", 4, "#d98ad0")
    disc(pen, 24, 0, 20, "#d98ad0")
    disc(pen, 24, 0, 15.5, "#a9cfe8")
    stroke(pen, "M17 2 l9 -9", 3, "#fff")
  })
}

fn draw_puzzle_piece(pen: Pen) {
  pen.rotate(-0.25)
  piece = "M-26 -18 h19 a10 10 0 1 1 14 0 h19 v19 a10 10 0 1 1 0 14 v19 h-19 a10 10 0 1 0 -14 0 h-19 v-19 a10 10 0 1 0 0 -14 Z"
  shape(pen, piece, "#6db8f0")
  stroke(pen, piece, 2, cream)
}

fn draw_cookie(pen: Pen) {
  shape(pen, "M14 -26 a32 32 0 1 0 18 28 a10 10 0 0 1 -13 -12 a10 10 0 0 1 -5 -16", "#dfab69")
  for chip in 0..6 {
    at = direction(F64(chip) * tau / 7.0 + 0.5) * F64(12 + chip % 2 * 9)
    disc(pen, at.x, at.y + 3.0, 4, "#533428")
  }
}

fn draw_mouse(pen: Pen) {
  stroke(pen, "M0 -18 q-12 -14 0 -30", 4, "#f3b0a6")
  shape(pen, "M0 -22 C30 -20 22 20 0 42 C-22 20 -30 -20 0 -22", "#b9b4c9")
  mirrored(pen, () => {
    disc(pen, 17, 14, 10, "#b9b4c9")
    disc(pen, 17, 14, 6, "#f3b0a6")
    disc(pen, 5, 26, 2.2, ink)
    stroke(pen, "M4 38 l15 -3 M4 39 l14 6", 1.3, cream)
  })

  disc(pen, 0, 41, 4, "#d9697a")
}

fn draw_kazoo(pen: Pen) {
  pen.rotate(0.35)
  shape(pen, "M-46 -2 Q0 -12 44 -8 V20 Q0 22 -46 12 Z", "#ec6252")
  oval(pen, 44, 6, 4, 14, "#8d2c2c")
  box(pen, -17, -20, 24, 18, gold, corner: 4)
  stroke(pen, "M-36 6 H32", 3, "#ffab9b")
}

fn draw_keys(pen: Pen) {
  for (angle, color) in [(0.5, "#cfd6df"), (-0.35, "#f0bd45")] {
    placed(pen, point(0.0, -10.0), () => {
      pen.rotate(angle)
      stroke(pen, "M0 16 v40 m0 -3 h9 m-9 -11 h7", 6, color)
      disc(pen, 0, 12, 12, color)
      disc(pen, 0, 8, 4, ink)
    })
  }

  stroke(pen, "M0 -27 a13 13 0 1 0 1 0", 3, "#cfd6df")
}

fn draw_ring(pen: Pen) {
  stroke(pen, "M0 -8 a21 21 0 1 0 1 0", 7, gold)
  shape(pen, "M-11 -32 h22 l9 10 l-20 19 l-20 -19 Z", "#bfeeff")
  stroke(pen, "M-20 -22 h40 M-7 -22 l7 19 l7 -19", 1.5, "#5a8ed0")
  stroke(pen, "M30 -38 v14 m-7 -7 h14", 2, "#fff")
}
