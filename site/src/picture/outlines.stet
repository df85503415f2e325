// Shows where a coin is when someone is in front of it.
import browser
import math { pi }
import ../rules/plane { Point, direction }
import ./coins { Face }
import ./pen { Pen, cream, ink, line }

const thickness = 2.0

// Outlines these coins, just where `draw_cover` has covered them. The cover is drawn again as an
// eraser, which can only reach a thin band along each rim, and the outline fills what it takes out.
pub fn outline_hidden(pen: Pen, faces: [Face], draw_cover: fn()) {
  if faces.is_empty() { return }

  rims = faces.map(face => face.rim())
  pen.save()
  clip_to_bands(pen, rims)
  pen.global_composite_operation = :destination_out
  draw_cover()
  pen.restore()

  // Each line goes under the one before. Dashes say that it's behind, and two tones show on any
  // cloth.
  pen.save()
  pen.global_composite_operation = :destination_over
  pen.set_line_dash([2.5, 4.5])
  for rim in rims { line(pen, rim, 1.1, cream) }
  pen.set_line_dash(List<F64>())
  for rim in rims { line(pen, rim, 3.0 * thickness, ink) }
  pen.restore()
}

// A canvas can't clip to a stroke, so each piece of a rim gets a shape with round ends.
fn clip_to_bands(pen: Pen, rims: [List<Point>]) {
  pen.begin_path()
  for rim in rims {
    for index in 1..rim.size {
      (from, to) = (rim[index - 1], rim[index])
      side = (to.y - from.y).atan2(to.x - from.x) + pi / 2.0
      start = from + direction(side) * (thickness / 2.0)
      pen.move_to(start.x, start.y)
      pen.arc(from.x, from.y, thickness / 2.0, side, side + pi)
      pen.arc(to.x, to.y, thickness / 2.0, side - pi, side)
    }
  }

  pen.clip()
}
