// The parts of the sofa that keep their shape. Each is drawn about the middle of the scene.
import browser
import ../rules/plane { Point, point }
import ./camera { scene_middle }
import ./pen { Pen, box, disc, mirrored, oval, placed, shaded, shape, stroke }

pub const piping = "#6cc0a8"
pub const deep_shade = "#0d2c30"
pub const wood = "#7a4a2c"
const middle = point(scene_middle, 0.0)

// The two buttons in the crest are the sofa's eyes. `delight` runs from -1, for a frown, to 1.
pub fn draw_back(pen: Pen, looking_at: Point, delight: F64) {
  placed(pen, middle, () => {
    outline = "M-480 430 V250 Q-480 196 -420 196 H-200 C-110 196 -100 138 0 138 C100 138 110 196 200 196 H420 Q480 196 480 250 V430"
    shaded(pen, outline, (138.0, "#2f8274"), (330.0, "#16484a"))
    stroke(pen, outline, 8, wood)
    for x in [-440.0, -220.0, 0.0, 220.0] {
      placed(pen, point(x, 222.0), () => draw_back_cushion(pen))
    }

    draw_face(pen, (looking_at - point(scene_middle, 175.0)).normalize_or_zero(), delight)
    mirrored(pen, () => draw_popcorn(pen))
    shape(pen, "M-450 352 H450 L550 600 V690 H-550 V600 Z", deep_shade)
  })
}

fn draw_back_cushion(pen: Pen) {
  outline = "M3 190 V30 Q3 4 30 3 Q110 -5 190 3 Q217 4 217 30 V190"
  shaded(pen, outline, (0.0, "#358f7e"), (150.0, "#185052"))
  stroke(pen, outline, 2.5, "#479e8a")
  for x in [28.0, 192.0] {
    stroke(pen, "M{x - 11.0} 51 l22 22 m0 -22 l-22 22", 2, "#1f645e")
    disc(pen, x, 62, 4.5, "#154547")
  }
}

fn draw_face(pen: Pen, glance: Point, delight: F64) {
  for x in [-27.0, 27.0] {
    disc(pen, x, 174, 13, "#1b5853")
    disc(pen, x, 173, 10.5, "#d9c48b")
    disc(pen, x + 4.5 * glance.x, 173.0 + 4.5 * glance.y, 5, deep_shade)
  }

  stroke(pen, "M-17 198 Q0 {200.0 + 15.0 * delight} 17 198", 3.5, deep_shade)
}

pub fn popcorn_near(at: Point) -> Point {
  point(scene_middle + 226.0 * (at.x - scene_middle).sign(), 156.0)
}

fn draw_popcorn(pen: Pen) {
  for piece in 0..13 {
    across = F64(piece * 5 % 13) / 6.0 - 1.0
    height = (1.0 - across * across) * F64(5 + piece % 3 * 6)
    disc(
      pen,
      226.0 + 27.0 * across,
      162.0 - height,
      7,
      if piece % 3 == 0 { "#f3d489" } else { "#fff3d9" },
    )
  }

  shape(pen, "M188 162 h76 q-4 32 -26 32 h-24 q-22 0 -26 -32", "#d9534a")
  stroke(pen, "M194 172 h64", 3, "#fff3d9")
}

pub fn draw_arms_and_base(pen: Pen) {
  placed(pen, middle, () => {
    shaded(pen, "M-530 660 h1060 v42 h-1060 Z", (660.0, "#1c5a57"), (702.0, "#123c40"))
    mirrored(pen, () => draw_arm(pen))
    box(pen, -612, 696, 1224, 12, wood, corner: 5)
    for stud in -20..=20 { disc(pen, F64(stud) * 25.0, 686, 2.6, "#c9a15a") }
  })
}

fn draw_arm(pen: Pen) {
  shape(pen, "M542 700 h46 l-9 32 h-28 Z", "#54311f")
  shaded(pen, "M440 290 V356 L520 614 V700 H560 V400 Z", (290.0, "#16484a"), (640.0, "#206560"))
  shaded(
    pen,
    "M436 296 C432 244 508 236 524 280 L622 520 L514 560 Z",
    (250.0, "#2a776d"),
    (520.0, "#43a48e"),
  )
  stroke(pen, "M478 272 L556 478", 16, "rgb(255 255 220 / 0.07)")
  front = "M524 700 V580 C488 530 520 484 568 484 C622 484 646 540 606 584 V700"
  shaded(pen, front, (484.0, "#2f8274"), (700.0, "#16484a"))
  stroke(pen, front, 3, piping)
  stroke(pen, "M566 680 V590 C530 570 534 512 568 512 C602 512 602 558 572 556", 3, "#16484a")
  oval(pen, 568, 538, 6, 6, "#c9a15a")
}
