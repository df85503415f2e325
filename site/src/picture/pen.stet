// The few strokes that every picture is made of.
import browser
import math { tau }
import ../rules/plane { Point }

pub type Pen = CanvasRenderingContext2D

pub const ink = "#24182b"
pub const cream = "#fff3d9"
pub const gold = "#ffd166"

pub fn oval(pen: Pen, x: F64, y: F64, across: F64, down: F64, color: Str) {
  pen.begin_path()
  pen.ellipse(x, y, across, down, 0, 0, tau)
  pen.fill_style = color
  pen.fill()
}

pub fn disc(pen: Pen, x: F64, y: F64, radius: F64, color: Str) {
  oval(pen, x, y, radius, radius, color)
}

pub fn box(pen: Pen, x: F64, y: F64, width: F64, height: F64, color: Str, corner: F64 = 0.0) {
  pen.begin_path()
  pen.round_rect(x, y, width, height, corner)
  pen.fill_style = color
  pen.fill()
}

// Fills a shape that's written as an SVG path.
pub fn shape(pen: Pen, path: Str, color: Str) {
  pen.fill_style = color
  pen.fill(Path2D(path))
}

// A color at one height that fades to another color at a second height.
pub fn fade(pen: Pen, top: (F64, Str), bottom: (F64, Str)) -> CanvasGradient {
  gradient = pen.create_linear_gradient(0, top.0, 0, bottom.0)
  gradient.add_color_stop(0, top.1)
  gradient.add_color_stop(1, bottom.1)
  gradient
}

// Fills an SVG path with such a fade.
pub fn shaded(pen: Pen, path: Str, top: (F64, Str), bottom: (F64, Str)) {
  pen.fill_style = fade(pen, top, bottom)
  pen.fill(Path2D(path))
}

// Draws a line along an SVG path.
pub fn stroke(pen: Pen, path: Str, width: F64, color: Str) {
  pen.line_width = width
  pen.stroke_style = color
  pen.stroke(Path2D(path))
}

pub fn follow(pen: Pen, points: [Point]) {
  pen.begin_path()
  for at in points { pen.line_to(at.x, at.y) }
}

pub fn polygon(pen: Pen, points: [Point], color: Str) {
  follow(pen, points)
  pen.fill_style = color
  pen.fill()
}

pub fn line(pen: Pen, points: [Point], width: F64, color: Str) {
  follow(pen, points)
  pen.line_width = width
  pen.stroke_style = color
  pen.stroke()
}

// An oval of light or shadow that fades to nothing. `rgb` is three numbers, such as "255 200 90".
pub fn glow(pen: Pen, at: Point, across: F64, down: F64, rgb: Str, strength: F64) {
  placed(pen, at, () => {
    pen.scale(across, down)
    gradient = pen.create_radial_gradient(0, 0, 0, 0, 0, 1)
    gradient.add_color_stop(0, "rgb({rgb} / {strength.to_fixed(3)})")
    gradient.add_color_stop(0.55, "rgb({rgb} / {(strength * 0.4).to_fixed(3)})")
    gradient.add_color_stop(1, "rgb({rgb} / 0)")
    pen.fill_style = gradient
    pen.fill_rect(-1, -1, 2, 2)
  })
}

// Writes centered words, with a dark edge so that they can be read over anything.
pub fn label(pen: Pen, text: Str, at: Point, size: Int, color: Str) {
  pen.font = "bold {size}px Georgia, serif"
  pen.line_width = F64(size) / 4.0
  pen.stroke_style = ink
  pen.stroke_text(text, at.x, at.y)
  pen.fill_style = color
  pen.fill_text(text, at.x, at.y)
}

// Draws with the origin moved to a point, and then puts the pen back as it was.
pub fn placed(pen: Pen, at: Point, draw: fn()) {
  pen.save()
  pen.translate(at.x, at.y)
  draw()
  pen.restore()
}

// Draws something, and then its mirror image about the origin.
pub fn mirrored(pen: Pen, draw: fn()) {
  for _ in 0..2 {
    draw()
    pen.scale(-1, 1)
  }
}
