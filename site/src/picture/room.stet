// The living room behind the sofa.
import browser
import math { pi, tau }
import ../rules/plane { direction, point }
import ./camera { Frame, scene_middle }
import ./pen { Pen, box, cream, disc, glow, ink, line, oval, placed, shaded, shape, stroke }

const floor_line = 500.0
const stripe_gap = 64.0

// `minutes` is the time since noon.
pub fn draw_room(pen: Pen, frame: Frame, minutes: Int) {
  draw_walls(pen, frame)
  placed(pen, point(215.0, 18.0), () => draw_window(pen, minutes))
  placed(pen, point(scene_middle, 68.0), () => draw_clock(pen, minutes))
  placed(pen, point(865.0, 30.0), () => draw_painting(pen))
  placed(pen, point(70.0, 330.0), () => draw_plant(pen))
  placed(pen, point(1185.0, 120.0), () => draw_lamp(pen))
}

fn draw_walls(pen: Pen, frame: Frame) {
  (left, top) = (frame.corner.x, frame.corner.y)
  box(pen, left, top, frame.size.x, frame.size.y, "#3d2a4b")
  var x = (left / stripe_gap).floor() * stripe_gap
  while x < left + frame.size.x {
    box(pen, x, top, 26, frame.size.y, "#432f52")
    x += stripe_gap
  }

  box(pen, left, floor_line - 24.0, frame.size.x, 24, "#59405f")
  box(pen, left, floor_line, frame.size.x, frame.size.y, "#33202b")
  oval(pen, scene_middle, 720, 790, 135, "#84383a")
  oval(pen, scene_middle, 720, 755, 118, "#c2824f")
  oval(pen, scene_middle, 720, 742, 112, "#742f35")
  glow(pen, point(scene_middle, 705.0), 800, 70, "15 5 15", 0.9)
}

fn draw_window(pen: Pen, minutes: Int) {
  box(pen, -8, -8, 216, 230, "#70536f", corner: 6)
  shaded(pen, "M0 0 h200 v210 h-200 Z", (0.0, "#111838"), (210.0, "#3c4a86"))
  for star in 1..14 {
    disc(pen, F64(star * 67 % 190 + 5), F64(star * star * 23 % 140 + 6), 1.2, "#cfd6ff")
  }

  // The moon climbs as the evening goes on.
  hours = F64(minutes) / 60.0 - 7.0
  moon = point(42.0 + 29.0 * hours, 108.0 - 19.0 * hours)
  glow(pen, moon, 40, 40, "220 225 255", 0.5)
  disc(pen, moon.x, moon.y, 16, "#f4f1de")
  stroke(pen, "M100 0 v210 M0 76 h200", 6, "#70536f")
  shape(pen, "M-34 -12 h62 q-4 110 -34 240 h-28 Z M234 -12 h-62 q4 110 34 240 h28 Z", "#9a4a4f")
  stroke(pen, "M-14 -8 v220 M6 -8 q-2 90 -14 190 M214 -8 v220 M194 -8 q2 90 14 190", 3, "#7d3943")
  stroke(pen, "M-44 -11 h288", 7, "#c9a15a")
}

fn draw_clock(pen: Pen, minutes: Int) {
  disc(pen, 0, 0, 44, "#c9a15a")
  disc(pen, 0, 0, 38, cream)
  for hour in 0..12 {
    mark = direction(F64(hour) * tau / 12.0)
    line(pen, [mark * 30.0, mark * 33.0], 2, ink)
  }

  turns = F64(minutes) / 60.0
  line(pen, [point(0.0, 0.0), direction(turns * tau / 12.0 - pi / 2.0) * 18.0], 5, ink)
  line(pen, [point(0.0, 0.0), direction(turns * tau - pi / 2.0) * 27.0], 3, ink)
}

fn draw_painting(pen: Pen) {
  box(pen, 0, 0, 160, 104, "#a87f45", corner: 3)
  box(pen, 8, 8, 144, 88, "#dba379")
  disc(pen, 106, 40, 15, "#ffe2a1")
  shape(pen, "M8 96 V66 Q40 28 78 66 T152 58 V96 Z", "#9a6470")
  shape(pen, "M8 96 V82 Q60 92 100 72 T152 78 V96 Z", "#5d4a6b")
}

fn draw_plant(pen: Pen) {
  for leaf in -3..=3 {
    placed(pen, point(0.0, 60.0), () => {
      pen.rotate(F64(leaf) * 0.17)
      pen.scale(1, 1.0 - 0.09 * F64(leaf.abs()))
      shape(
        pen,
        "M0 0 Q-34 -150 0 -250 Q34 -150 0 0",
        if leaf % 2 == 0 { "#4f7a4a" } else { "#38603f" },
      )
    })
  }

  shape(pen, "M-44 50 h88 l-12 140 h-64 Z", "#a85a3f")
}

fn draw_lamp(pen: Pen) {
  glow(pen, point(0.0, 20.0), 400, 360, "255 190 110", 0.5)
  stroke(pen, "M0 40 V430 M-34 432 h68", 9, "#c9a15a")
  shaded(pen, "M-42 -60 h84 l28 112 q-70 16 -140 0 Z", (-60.0, "#f5b963"), (60.0, "#fff0c2"))
}
