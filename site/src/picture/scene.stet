// Puts the evening's picture together, from the back of the room to the front.
import browser
import ../rules/evening { Evening }
import ../rules/plane { point }
import ../rules/shows { start_minutes }
import ./camera { Frame }
import ./pen { Pen }
import ./room { draw_room }
import ./upholstery { draw_arms_and_base, draw_back }

pub fn draw_scene(pen: Pen, frame: Frame, evening: Evening) {
  draw_room(pen, frame, start_minutes(evening.show_number))
  draw_back(pen, point(640.0, 500.0), 0.3)
  draw_arms_and_base(pen)
}
