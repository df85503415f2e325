// The seat. Its plaid follows the very surface that the coin rolls on, so the slopes can be read.
import browser
import ../rules/plane { Point, point }
import ../rules/seat {
  Crack, Seat, Valley, crack_half_length, crack_half_width, cushion_count, cushion_width,
  seat_depth, seat_width,
}
import ./camera { on_seat, project, row_height, zoom_at }
import ./pen { Pen, disc, fade, follow, glow, gold, line, oval, polygon }
import ./slopes { draw_chevrons, draw_valley }
import ./upholstery { piping }

const thickness = 56.0
const seam_gap = 0.6

pub fn draw_cushions(pen: Pen, seat: Seat, clock: F64) {
  // These lines have many slight bends, which are slow to round off and look the same without.
  pen.line_join = :bevel
  for cushion in 0..cushion_count {
    left = F64(cushion) * cushion_width + seam_gap
    right = left + cushion_width - 2.0 * seam_gap
    draw_top(pen, seat, left, right)
    draw_plaid(pen, seat, left, right)
    draw_front(pen, seat, left, right)
  }

  line(pen, draped(seat, point(0.0, 0.0), point(seat_width, 0.0)), 7, "rgb(6 30 36 / 0.55)")
  for valley in seat.valleys { draw_valley(pen, seat, valley) }
  pen.line_join = :round
  draw_chevrons(pen, seat)
  for crack in seat.cracks { draw_crack(pen, seat, crack, clock) }
}

// A straight line on the seat, as it's drawn once it has been laid over the cloth.
fn draped(seat: Seat, from: Point, to: Point) -> List<Point> {
  List.filled_by(17, step => on_seat(seat, from.mix(to, F64(step) / 16.0)))
}

fn draw_top(pen: Pen, seat: Seat, left: F64, right: F64) {
  corners = [point(left, 0.0), point(right, 0.0), point(right, seat_depth), point(left, seat_depth)]
  var outline = List<Point>()
  for side in 0..4 {
    outline.append(draped(seat, corners[side], corners[(side + 1) % 4]))
  }

  fill_between(pen, outline, (350.0, "#1f6760"), (610.0, "#3fa08a"))
}

fn fill_between(pen: Pen, outline: [Point], top: (F64, Str), bottom: (F64, Str)) {
  follow(pen, outline)
  pen.fill_style = fade(pen, top, bottom)
  pen.fill()
}

fn draw_plaid(pen: Pen, seat: Seat, left: F64, right: F64) {
  pen.line_cap = :butt
  for stripe in 1..8 {
    x = left + (right - left) * F64(stripe) / 8.0
    draw_stripe(pen, stripe, draped(seat, point(x, 0.0), point(x, seat_depth)))
  }

  for stripe in 1..12 {
    y = seat_depth * F64(stripe) / 12.0
    draw_stripe(pen, stripe, draped(seat, point(left, y), point(right, y)))
  }

  pen.line_cap = :round
}

fn draw_stripe(pen: Pen, number: Int, points: [Point]) {
  if number % 2 == 0 {
    line(pen, points, 9, "rgb(8 50 60 / 0.16)")
  } else {
    line(pen, points, 1.2, "rgb(220 255 225 / 0.22)")
  }
}

fn draw_front(pen: Pen, seat: Seat, left: F64, right: F64) {
  edge = draped(seat, point(left, seat_depth), point(right, seat_depth))
  low_left = project(point(left, seat_depth), 0.0) + point(0.0, thickness)
  low_right = project(point(right, seat_depth), 0.0) + point(0.0, thickness)
  hem = [
    low_right - point(0.0, 12.0),
    low_right - point(10.0, 0.0),
    low_left + point(10.0, 0.0),
    low_left - point(0.0, 12.0),
  ]
  fill_between(pen, edge + hem, (608.0, "#2b7b6f"), (668.0, "#195251"))
  line(pen, hem, 2.5, "#2f8274")
  line(pen, edge, 4, piping)
}

fn draw_crack(pen: Pen, seat: Seat, crack: Crack, clock: F64) {
  if crack.gape < 0.05 { return }

  middle = point(crack.seam.x, crack.seam.y)
  across = point(crack_half_width * crack.gape, 0.0)
  (back, front) = (middle - point(0.0, crack_half_length), middle + point(0.0, crack_half_length))
  var slot =
    draped(seat, back - across, front - across) + draped(seat, front + across, back + across)
  slot.push(slot[0])

  // Only a crack that would take a coin gleams.
  if not crack.is_open() { return polygon(pen, slot, "#0c0a14") }

  glow(
    pen,
    on_seat(seat, middle),
    100,
    100,
    "255 205 90",
    crack.gape * (0.45 + 0.1 * (clock * 3.0).sin()),
  )
  polygon(pen, slot, "#0c0a14")
  line(pen, slot, 3, gold)
  for glint in -3..=3 {
    draw_glint(pen, on_seat(seat, middle + point(0.0, F64(glint) * 6.0)), clock + F64(glint) * 0.93)
  }
}

// One of the savings shows far down in the dark, and a mote of light rises from it.
fn draw_glint(pen: Pen, from: Point, seconds: F64) {
  oval(pen, from.x, from.y, 4, 2.4, "#6b4a1c")
  rise = (seconds * 0.4).floor_mod(1.0)
  disc(
    pen,
    from.x + 22.0 * rise * (seconds * 1.7).sin(),
    from.y - 55.0 * rise,
    2.4 * (1.0 - rise),
    gold,
  )
}
