// Heads, drawn about their middles. A face points the way that its owner is looking.
import browser
import ../rules/plane { point }
import ../rules/sitter { Sitter }
import ./pen { Pen, cream, disc, ink, mirrored, oval, placed, shape, stroke }
import ./wardrobe { Look, look_of }

pub fn draw_head(pen: Pen, sitter: Sitter, clock: F64) {
  look = look_of(sitter.who)
  match sitter.who {
    :gran => draw_gran(pen, look)
    :walt => draw_walt(pen, look)
    :pip => draw_pip(pen, look)
    :cat => draw_cat(pen, look)
  }

  placed(pen, point(10.0 * sitter.pose.gaze, 4.0), () => {
    draw_eyes(pen, sitter)
    draw_mouth(pen, sitter, clock)
    draw_features(pen, sitter, look)
  })
}

fn draw_skull(pen: Pen, look: Look) {
  mirrored(pen, () => disc(pen, 39, 5, 8, look.skin))
  oval(pen, 0, 0, 39, 41, look.skin)
}

fn draw_gran(pen: Pen, look: Look) {
  disc(pen, 0, -50, 19, "#c9c3da")
  stroke(pen, "M-28 -64 L28 -46", 3, "#c9a15a")
  draw_skull(pen, look)
  mirrored(pen, () => {
    shape(pen, "M-1 -45 C30 -47 48 -24 41 2 C32 -14 12 -14 -1 -30 Z", look.hair)
    disc(pen, 41, 16, 4, cream)
  })
}

fn draw_walt(pen: Pen, look: Look) {
  draw_skull(pen, look)
  mirrored(pen, () => shape(pen, "M26 -32 Q48 -26 41 2 L34 -2 Q35 -20 26 -32", look.hair))
  stroke(pen, "M-16 -36 q14 -14 32 -6 M-14 -31 q14 -11 30 -4", 2.5, look.hair)
}

fn draw_pip(pen: Pen, look: Look) {
  mirrored(pen, () => disc(pen, 36, -37, 20, look.hair))
  draw_skull(pen, look)
  shape(pen, "M-40 -2 C-48 -58 48 -58 40 -2 C30 -28 -30 -28 -40 -2", look.hair)
  mirrored(pen, () => stroke(pen, "M22 -40 l14 15", 5, "#ffd166"))
}

fn draw_cat(pen: Pen, look: Look) {
  mirrored(pen, () => {
    shape(pen, "M8 -24 L37 -50 L39 -4 Z", look.top)
    shape(pen, "M19 -24 L33 -38 L34 -14 Z", "#f3b0a6")
  })

  oval(pen, 0, 3, 42, 34, look.top)
  oval(pen, 0, 22, 23, 15, look.skin)
  stroke(pen, "M0 -29 v13 M-11 -27 l2 9 M11 -27 l-2 9", 4, look.hair)
}

fn draw_eyes(pen: Pen, sitter: Sitter) {
  is_keen = sitter.hand.is_after_coin()
  for x in [-14.0, 14.0] {
    if sitter.sight().are_eyes_open {
      oval(
        pen,
        x,
        -3,
        8,
        if is_keen { 10.5 } else { 7.0 },
        if sitter.who == :cat { "#d6ec7a" } else { "#fff" },
      )
      disc(pen, x + 3.0 * sitter.pose.gaze, if is_keen { 1.0 } else { -2.0 }, 4, ink)
    } else {
      stroke(pen, "M{x - 7.0} -3 q7 7 14 0", 2.5, ink)
    }
  }
}

fn draw_mouth(pen: Pen, sitter: Sitter, clock: F64) {
  lips = "#6e2b36"
  if sitter.hand is :withdrawing(_, _, some(_)) {
    return shape(pen, "M-14 17 h28 q-14 24 -28 0", lips)
  }

  match sitter.activity {
    :stretch => oval(pen, 0, 23, 7, 2.0 + 8.0 * sitter.pose.arms_up, lips)
    :doze => disc(pen, 0, 23, 4.0 + 1.5 * (clock * 2.1).sin(), lips)
    :snack => oval(pen, 0, 23, 7, 3.5 + 2.5 * (clock * 14.0).sin(), lips)
    else => stroke(pen, "M-9 21 q9 8 18 0", 2.5, lips)
  }
}

fn draw_features(pen: Pen, sitter: Sitter, look: Look) {
  if sitter.who == :cat {
    shape(pen, "M-6 8 h12 l-6 8 Z", "#d9697a")
    mirrored(pen, () => stroke(pen, "M18 14 l32 -5 M18 19 l31 5", 1.3, cream))
    return
  }

  mirrored(pen, () => disc(pen, 22, 12, 6, "rgb(235 90 90 / 0.25)"))
  oval(pen, 0, 8, 6, 5, "rgb(130 50 30 / 0.3)")
  match sitter.who {
    :gran => mirrored(pen, () => stroke(pen, "M0 -4 h2 a12 12 0 1 1 0 1", 2, "#7a4a2c"))
    :walt => mirrored(pen, () => shape(pen, "M-1 11 q17 -3 23 12 q-14 2 -23 -5 Z", look.hair))
    else => {}
  }
}
