// The last picture of the evening: the sofa cut open, with its hoard inside.
import browser
import ../rules/plane { Point, direction, point, ramp }
import ../rules/seat { Seam }
import ./camera { Frame, scene_middle }
import ./coins { Face, draw_coin }
import ./heap { Heap, HeapedCoin, chute_x }
import ./lost_things { LostThing, draw_captions, draw_lost_thing }
import ./pen { Pen, box, cream, disc, glow, label, line, mirrored, placed, shaded, stroke }
import ./room { draw_room }
import ./upholstery { draw_back, piping, wood }

const bedtime_minutes = 11 * 60 + 30
const foam = "#e9d29a"
const cloth = "#2f8274"

pub fn draw_cutaway(pen: Pen, frame: Frame, heap: Heap, things: [LostThing], seconds: F64) {
  draw_room(pen, frame, bedtime_minutes)
  box(pen, frame.corner.x, frame.corner.y, frame.size.x, frame.size.y, "rgb(12 10 36 / 0.6)")
  draw_back(pen, point(scene_middle, 600.0), 1.0)
  placed(pen, point(scene_middle, 0.0), () => draw_insides(pen))
  for seam in Seam.all { draw_shaft_of_light(pen, chute_x(seam)) }
  for heaped in heap.coins {
    if heaped.arrival is none { draw_heaped(pen, heaped, heaped.at, heap.zoom) }
  }

  for thing in things { draw_lost_thing(pen, thing) }
  for heaped in heap.coins { draw_arrival(pen, heaped, seconds) }
  placed(pen, point(scene_middle, 0.0), () => mirrored(pen, () => draw_cut_edges(pen)))
  draw_captions(pen, frame, things)
}

fn draw_insides(pen: Pen) {
  shaded(pen, "M-540 330 h1080 v360 h-1080 Z", (400.0, "#17101c"), (690.0, "#3a2422"))
  mirrored(pen, () => {
    for x in [80.0, 180.0, 340.0, 440.0] {
      coil = List.filled_by(97, step => {
        around = direction(F64(step) * 0.5)
        point(x + 24.0 * around.x, 410.0 + 2.8 * F64(step) + 9.0 * around.y)
      })

      line(pen, coil, 3, "#54445a")
    }
  })
}

fn draw_shaft_of_light(pen: Pen, x: F64) {
  shaded(
    pen,
    "M{x - 13.0} 320 h26 v95 l90 270 h-206 l90 -270 Z",
    (320.0, "rgb(255 215 120 / 0.5)"),
    (690.0, "rgb(255 215 120 / 0)"),
  )
  glow(pen, point(x, 610.0), 200, 100, "255 190 80", 0.35)
}

fn draw_cut_edges(pen: Pen) {
  for left in [14.0, 274.0] {
    box(pen, left, 400, 232, 14, wood)
    box(pen, left, 312, 232, 92, cloth, corner: 26)
    box(pen, left + 8.0, 320, 216, 76, foam, corner: 20)
    for bubble in 0..26 {
      disc(
        pen,
        left + 22.0 + F64(bubble * 67 % 190),
        332.0 + F64(bubble * bubble * 7 % 53),
        F64(2 + bubble % 3),
        "#d2b476",
      )
    }
  }

  arm = "M520 690 V350 C480 300 514 250 564 250 C620 250 646 306 606 354 V690"
  shaded(pen, arm, (250.0, foam), (690.0, "#c9ab6e"))
  stroke(pen, arm, 12, cloth)
  stroke(pen, arm, 2, piping)
  box(pen, 551, 300, 24, 432, wood, corner: 4)
  disc(pen, 564, 306, 25, "#96613a")
  box(pen, -4, 684, 618, 22, "#96613a", corner: 4)
}

fn draw_heaped(pen: Pen, heaped: HeapedCoin, at: Point, zoom: F64) {
  across = direction(heaped.angle) * (heaped.coin.radius * zoom)
  draw_coin(pen, heaped.coin, Face { middle: at, across, down: across.perpendicular() * 0.8 })
}

// Tonight's coins drop from their cracks one after another, and glow where they land.
fn draw_arrival(pen: Pen, heaped: HeapedCoin, seconds: F64) {
  (seam, turn) = heaped.arrival else return
  start = 0.6 + 0.45 * F64(turn)
  if seconds < start { return }

  fallen = ramp(seconds, start, start + 0.9)
  drift = (heaped.at.x - chute_x(seam)) * fallen.powi(4)
  at = point(chute_x(seam) + drift, 330.0 + (heaped.at.y - 330.0) * fallen)
  glow(pen, at, 62, 62, "255 240 170", 0.95)
  draw_heaped(pen, heaped, at, 4.8)
}
