// Cues that show the rules at work: where a coin is going, and where it would be grabbed.
import browser
import math { pi }
import ../rules/forecast { Forecast }
import ../rules/hand { palm_radius }
import ../rules/plane { direction, point }
import ../rules/roller { stall_speed }
import ../rules/seat { Seat, cushion_width, seat_width }
import ../rules/sight { view_cosine }
import ../rules/sitter { Cushion, Sitter, hips_row }
import ./camera { Frame, on_seat, row_height, zoom_at }
import ./pen { Pen, cream, disc, gold, ink, label, line, oval, polygon }
import ./sitters { head_of }
import ./wardrobe { look_of }

const alarm = "#ff7a66"

// Lights the patch of the seat that's both in a sitter's view and within their reach.
pub fn draw_sight(pen: Pen, seat: Seat, sitter: Sitter) {
  sight = sitter.sight()
  if not sight.are_eyes_open { return }

  rim = List.filled_by(17, step => {
    sight.from
      + sight.facing.rotate(direction(view_cosine.acos() * F64(step - 8) / 8.0)) * sight.reach
  })

  outward = List.filled_by(8, step => sight.from.mix(rim[0], F64(step) / 8.0))
  inward = List.filled_by(8, step => rim[16].mix(sight.from, F64(step + 1) / 8.0))
  outline = (outward + rim + inward).map(
    at => on_seat(seat, point(at.x.clamp(0.0, seat_width), max(at.y, 0.0)))
  )

  rgb = if sitter.hand.is_after_coin() { "255 96 72" } else { "255 226 190" }
  polygon(pen, outline, "rgb({rgb} / {if sitter.hand.is_after_coin() { 0.55 } else { 0.27 }})")
  line(pen, outline, 2, "rgb({rgb} / 0.7)")
  if sitter.hand is :grabbing(target, _) {
    at = on_seat(seat, target)
    oval(
      pen,
      at.x,
      at.y,
      palm_radius * zoom_at(target.y),
      palm_radius * row_height,
      "rgb(60 0 10 / 0.5)",
    )
  }
}

// Dots a coin's path, and marks the place where it would be lost.
pub fn draw_forecast(pen: Pen, seat: Seat, forecast: Forecast) {
  for index, dot in forecast.dots {
    at = on_seat(seat, dot.at)
    color = if dot.speed < stall_speed { alarm } else { cream }
    disc(pen, at.x, at.y, 3.6 - 0.15 * F64(index), color)
  }

  if forecast.exit is some((fate, at)) and fate is not :banked(_) {
    label(pen, "×", on_seat(seat, at), 24, alarm)
  }
}

// On a narrow screen, this points the way to an open crack that's out of the frame.
pub fn draw_signposts(pen: Pen, seat: Seat, frame: Frame) {
  (left, right) = (frame.corner.x, frame.corner.x + frame.size.x)
  places = seat.cracks
    .filter(crack => crack.is_open())
    .map(crack => on_seat(seat, point(crack.seam.x, crack.seam.y)))
  if places.any(at => at.x < left) { label(pen, "← Crack", point(left + 75.0, 640.0), 26, gold) }
  if places.any(at => at.x > right) { label(pen, "Crack →", point(right - 75.0, 640.0), 26, gold) }
}

// Marks the room that someone is about to take up, with an arrow to it in their own color.
pub fn draw_move(pen: Pen, seat: Seat, mover: Sitter, to: Cushion) {
  hips = point((F64(to) + 0.5) * cushion_width, hips_row)
  lap = List.filled_by(13, step => hips + direction(F64(step) * pi / 12.0) * mover.girth())
  room = ([point(lap[0].x, 0.0)] + lap + [point(lap[12].x, 0.0)]).map(at => on_seat(seat, at))
  polygon(pen, room, "rgb(255 243 217 / 0.3)")
  pen.set_line_dash([9.0, 10.0])
  line(pen, room, 4, cream)
  pen.set_line_dash(List<F64>())

  tip = on_seat(seat, hips) - point(0.0, 16.0)
  head = head_of(seat, mover)
  tail = head + point(58.0 * (tip.x - head.x).sign(), -10.0)
  bend = point(tip.x, tail.y - 50.0)
  shaft = List.filled_by(17, step => {
    share = F64(step) / 16.0
    tail.mix(bend, share).mix(bend.mix(tip, share), share)
  })

  barbs = [tip + point(-19.0, -24.0), tip, tip + point(19.0, -24.0)]
  for (width, color) in [(17.0, ink), (13.0, cream), (8.0, look_of(mover.who).top)] {
    line(pen, shaft, width, color)
    line(pen, barbs, width, color)
  }
}

pub fn draw_thought(pen: Pen, seat: Seat, sitter: Sitter, clock: F64) {
  above = head_of(seat, sitter) + point(52.0, -38.0)
  if sitter.hand.is_after_coin() {
    label(pen, "!", above, 52, alarm)
  } else if sitter.activity == :doze {
    for snore in 0..3 {
      rise = (clock * 0.3 + F64(snore) / 3.0).floor_mod(1.0)
      pen.font = "italic bold 24px Georgia, serif"
      pen.fill_style = "rgb(255 243 217 / {(4.0 * rise * (1.0 - rise)).to_fixed(2)})"
      pen.fill_text("z", above.x + 26.0 * rise, above.y + 30.0 - 60.0 * rise)
    }
  }
}
