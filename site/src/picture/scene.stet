// Puts the evening's picture together, from the back of the room to the front.
import browser
import ../rules/evening { Evening }
import ../rules/forecast { Forecast }
import ../rules/plane { Point, point }
import ../rules/shows { start_minutes }
import ../rules/sitter { Sitter, hips_row }
import ../rules/turning { Lean }
import ./camera { Frame, project }
import ./coins { Face, draw_coin, draw_roller, flat_face, rolling_face }
import ./cues { draw_forecast, draw_move, draw_sight, draw_signposts, draw_thought }
import ./cushions { draw_cushions }
import ./exits { draw_exit }
import ./outlines { outline_hidden }
import ./pen { Pen }
import ./room { draw_room }
import ./sitters { draw_arms, draw_shadow, draw_sitter }
import ./spills { draw_crumbs }
import ./upholstery { draw_arms_and_base, draw_back }

pub fn draw_scene(pen: Pen, frame: Frame, evening: Evening, steer: Lean) {
  seat = evening.sofa.seat
  draw_room(pen, frame, start_minutes(evening.show_number))
  draw_back(pen, focus_of(evening) else point(640.0, 500.0), delight_of(evening))
  draw_cushions(pen, seat, evening.clock)
  for crumbs in seat.crumbs { draw_crumbs(pen, seat, crumbs) }
  for sitter in evening.sofa.sitters { draw_sight(pen, seat, sitter) }
  draw_arms_and_base(pen)
  draw_coins_and_sitters(pen, evening, steer)
  for_each_sitter(pen, evening, sitter => draw_thought(pen, seat, sitter, evening.clock))
  if evening.coming_move() is some(move) {
    draw_move(pen, seat, evening.sofa.sitters[Int(move.who)], move.to)
  }

  for outcome in evening.outcomes { draw_exit(pen, seat, outcome, evening.clock) }
  draw_signposts(pen, seat, frame)
}

// A body hides the coins that are behind its hips, and an arm can hide any.
fn draw_coins_and_sitters(pen: Pen, evening: Evening, steer: Lean) {
  (seat, clock) = (evening.sofa.seat, evening.clock)
  behind = draw_coins(pen, evening, steer, at => at.y < hips_row)
  for_each_sitter(pen, evening, sitter => {
    draw_shadow(pen, seat, sitter)
    draw_sitter(pen, seat, sitter, clock)
  })

  outline_hidden(pen, behind, () => {
    for_each_sitter(pen, evening, sitter => draw_sitter(pen, seat, sitter, clock))
  })

  in_front = draw_coins(pen, evening, steer, at => at.y >= hips_row)
  for_each_sitter(pen, evening, sitter => draw_arms(pen, seat, sitter))
  outline_hidden(pen, behind + in_front, () => {
    for_each_sitter(pen, evening, sitter => draw_arms(pen, seat, sitter))
  })
}

// Where the action is, which is a little ahead of the coin.
pub fn focus_of(evening: Evening) -> Point? {
  roller = try evening.upright_coin()
  project(roller.at + roller.velocity() * 0.9, 0.0)
}

fn delight_of(evening: Evening) -> F64 {
  match evening.phase {
    :rolling(roller) => 0.4 - 1.4 * roller.wobble
    :interval(_, some(:banked(_)), _) => 1.0
    :interval(_, _, _) => -1.0
    else => 0.4
  }
}

// People fade in as they sit down, and out as they get up.
fn for_each_sitter(pen: Pen, evening: Evening, draw: fn(Sitter)) {
  for sitter in evening.sofa.sitters {
    if sitter.seated == 0.0 { continue }
    pen.global_alpha = min(2.0 * sitter.seated, 1.0)
    draw(sitter)
  }

  pen.global_alpha = 1
}

// Returns where it drew them.
fn draw_coins(
  pen: Pen,
  evening: Evening,
  steer: Lean,
  is_in_layer: fn(Point) -> Bool,
) -> List<Face> {
  seat = evening.sofa.seat
  var faces = List<Face>()
  for flat in evening.flat_coins {
    if not is_in_layer(flat.at) { continue }
    face = flat_face(seat, flat.coin, flat.at)
    draw_coin(pen, flat.coin, face)
    faces.push(face)
  }

  if evening.upright_coin() is some(roller) and is_in_layer(roller.at) {
    draw_forecast(pen, seat, Forecast(evening.sofa, roller, steer))
    draw_roller(pen, seat, roller)
    faces.push(rolling_face(seat, roller))
  }

  faces
}
