// Crumbs, which fill just the oval in which they slow a coin.
import browser
import math { tau }
import ../rules/crumbs { Crumbs }
import ../rules/plane { direction, point }
import ../rules/seat { Seat }
import ./camera { on_seat }
import ./pen { Pen, polygon }

const toast = ["#7a4520", "#c98443", "#dfab69"]

// Turning by this much each time spreads points evenly, with no rows to be seen.
const golden_angle = 2.39996

pub fn draw_crumbs(pen: Pen, seat: Seat, crumbs: Crumbs) {
  (middle, radii) = (crumbs.middle(), crumbs.radii())
  rim = List.filled_by(
    32,
    step => on_seat(seat, middle + direction(F64(step) * tau / 32.0) * radii),
  )
  polygon(pen, rim, "rgb(190 130 60 / 0.42)")

  count = (radii.x * radii.y / 6.0).to_int_clamped()
  for shade, color in toast {
    pen.begin_path()
    for index in shade..count by toast.size {
      way = direction(F64(index) * golden_angle)
      at = on_seat(seat, middle + way * radii * (0.96 * (F64(index + 1) / F64(count)).sqrt()))
      size = 2.6 + F64(index * 7 % 5) * 0.7
      pen.move_to(at.x + way.x * size, at.y + way.y * size * 0.8)
      for turn in [1.5, 2.9, 4.6] {
        corner = at + way.rotate(direction(turn)) * point(size, size * 0.8)
        pen.line_to(corner.x, corner.y)
      }
    }

    pen.fill_style = color
    pen.fill()
  }
}
