// Puts the evening's picture together, from the back of the room to the front.
import browser
import ../rules/evening { Evening }
import ../rules/plane { point }
import ../rules/shows { start_minutes }
import ./camera { Frame }
import ./coins { draw_flat_coin, draw_roller }
import ./cushions { draw_cushions }
import ./pen { Pen }
import ./room { draw_room }
import ./upholstery { draw_arms_and_base, draw_back }

pub fn draw_scene(pen: Pen, frame: Frame, evening: Evening) {
  draw_room(pen, frame, start_minutes(evening.show_number))
  draw_back(pen, point(640.0, 500.0), 0.3)
  draw_cushions(pen, evening.sofa.seat, evening.clock)
  draw_arms_and_base(pen)
  draw_coins(pen, evening)
}

fn draw_coins(pen: Pen, evening: Evening) {
  seat = evening.sofa.seat
  for flat in evening.flat_coins { draw_flat_coin(pen, seat, flat.coin, flat.at) }
  if evening.upright_coin() is some(roller) { draw_roller(pen, seat, roller) }
}
