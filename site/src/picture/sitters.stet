// Bodies. Everyone sits with their feet up, which leaves the front of the seat to the coin.
import browser
import ../rules/hand { grab_seconds, withdraw_seconds }
import ../rules/plane { Point, direction, point, ramp }
import ../rules/seat { Seat }
import ../rules/sitter { Sitter }
import ./camera { on_seat }
import ./coins { draw_facing_coin }
import ./faces { draw_head }
import ./pen { Pen, cream, disc, glow, ink, line, mirrored, oval, placed, shaded, shape, stroke }
import ./upholstery { popcorn_near }
import ./wardrobe { Look, look_of }

fn hips_of(seat: Seat, sitter: Sitter) -> Point {
  lift = 110.0 * (1.0 - sitter.seated * sitter.seated) + 44.0 * sitter.pose.hop
  on_seat(seat, sitter.at()) + point(0.0, 8.0 - lift)
}

fn tilt_of(sitter: Sitter) -> F64 { 0.3 * sitter.pose.tilt }

// Where a point of the upright body ends up once the body has leaned.
fn on_body(seat: Seat, sitter: Sitter, at: Point) -> Point {
  hips_of(seat, sitter) + at.rotate(direction(tilt_of(sitter)))
}

pub fn head_of(seat: Seat, sitter: Sitter) -> Point {
  on_body(seat, sitter, point(0.0, -look_of(sitter.who).height - 28.0))
}

pub fn draw_shadow(pen: Pen, seat: Seat, sitter: Sitter) {
  glow(pen, on_seat(seat, sitter.at() + point(0.0, 10.0)), 95, 50, "0 12 20", 0.7)
}

pub fn draw_sitter(pen: Pen, seat: Seat, sitter: Sitter, clock: F64) {
  look = look_of(sitter.who)
  pocket = sitter.pocket().map(at => on_seat(seat, at))
  if pocket is some(at) {
    placed(pen, at, () => draw_hem(pen, look, sitter.snack_side()))
  }

  placed(pen, hips_of(seat, sitter), () => {
    if sitter.who == :cat { draw_cat_body(pen, look, clock) } else { draw_body(pen, sitter, look) }
  })

  if pocket is some(at) { placed(pen, at, () => draw_pocket(pen, look)) }

  placed(pen, head_of(seat, sitter), () => {
    pen.rotate(tilt_of(sitter) * (3.0 - 2.0 * sitter.pose.eyes))
    draw_head(pen, sitter, clock)
  })
}

fn draw_body(pen: Pen, sitter: Sitter, look: Look) {
  placed(pen, point(0.0, 0.0), () => {
    pen.rotate(tilt_of(sitter))
    pen.scale(look.width / 50.0, look.height / 100.0)
    torso = "M-56 8 C-66 -50 -54 -104 0 -104 C54 -104 66 -50 56 8 Q0 28 -56 8"
    shaded(pen, torso, (-50.0, look.top), (30.0, look.trim))
    match sitter.who {
      :gran => stroke(pen, "M-20 -92 Q0 -56 20 -92 M0 -56 v1 M0 -38 v1 M0 -20 v1", 7, cream)
      :walt =>
        stroke(pen, "M-48 -58 l12 10 12 -10 12 10 12 -10 12 10 12 -10 12 10 12 -10", 5, cream)
      else => stroke(pen, "M-46 -68 h92 M-53 -42 h106 M-54 -16 h108", 9, cream)
    }
  })

  mirrored(pen, () => stroke(pen, "M8 16 L46 18", 36, look.legs))
  mirrored(pen, () => {
    stroke(pen, "M40 27 L-8 38", 28, "rgb(20 10 40 / 0.3)")
    stroke(pen, "M48 22 L-8 39", 25, look.legs)
  })

  mirrored(pen, () => oval(pen, 25, 44, 16, 10, "#e9dcc6"))
}

fn draw_cat_body(pen: Pen, look: Look, clock: F64) {
  stroke(pen, "M30 22 C84 24 50 -30 {72.0 + 10.0 * (clock * 2.5).sin()} -52", 14, look.hair)
  shaded(
    pen,
    "M-44 24 C-56 -20 -30 -64 0 -64 C30 -64 56 -20 44 24 Q0 46 -44 24",
    (-40.0, look.top),
    (40.0, look.trim),
  )
  oval(pen, 0, -12, 18, 34, look.skin)
  mirrored(pen, () => stroke(pen, "M45 -8 l-10 2 M45 8 l-10 1", 4, look.hair))
}

// The hem of their top fans out over the cushion from under their knee, and the pocket is on it.
fn draw_hem(pen: Pen, look: Look, side: F64) {
  pen.scale(side, 1)
  edge = "Q42 -8 31 26 Q-6 44 -52 18"
  cloth = "M-70 -78 H-18 Q6 -52 36 -40 {edge} Z"
  shaded(pen, cloth, (-78.0, look.top), (-20.0, look.trim))
  stroke(pen, "M-12 -60 L24 -28 M-16 -48 L8 -24", 2, "rgb(20 10 40 / 0.2)")
  stroke(pen, "M36 -40 {edge}", 6, look.top)
}

// It's a patch pocket, stitched on and gaping open.
fn draw_pocket(pen: Pen, look: Look) {
  patch = "M-26 -9 V14 L0 27 L26 14 V-9 Z"
  shape(pen, patch, look.top)
  stroke(pen, patch, 2, "rgb(20 10 40 / 0.45)")
  shape(pen, "M-25 -11 Q0 -20 25 -11 Q22 7 0 7 Q-22 7 -25 -11", ink)
  stroke(pen, "M-26 -11 Q-22 8 0 8 Q22 8 26 -11", 3, cream)
  pen.set_line_dash([3.0, 4.0])
  stroke(pen, "M-22 5 V11.5 L0 22.5 L22 11.5 V5", 1.4, cream)
  pen.set_line_dash(List<F64>())
  disc(pen, 0, 15, 3, cream)
}

// Arms are drawn apart from bodies, since they reach out over the coins.
pub fn draw_arms(pen: Pen, seat: Seat, sitter: Sitter) {
  look = look_of(sitter.who)
  for side in [-1.0, 1.0] {
    shoulder = on_body(seat, sitter, point(side * look.width * 0.8, 24.0 - look.height))
    hand = hand_of(seat, sitter, side)
    elbow = shoulder.mix(hand, 0.5) + point(side * look.width * 0.55, 6.0)
    arm = "M{shoulder.x} {shoulder.y} Q{elbow.x} {elbow.y} {hand.x} {hand.y}"
    thickness = 9.0 + look.width * 0.28
    stroke(pen, arm, thickness + 3.0, look.trim)
    stroke(pen, arm, thickness - 1.0, look.top)
    draw_hand(pen, hand, (hand - elbow).normalize_or_zero() * (thickness * 0.55), look)
    if sitter.hand is :withdrawing(from, _, some(prize)) and side == side_of(sitter, from) {
      draw_facing_coin(pen, prize, hand - point(0.0, 12.0), 3.2)
    }
  }
}

// `fingers` points along the hand, and is as long as the palm's radius.
fn draw_hand(pen: Pen, at: Point, fingers: Point, look: Look) {
  disc(pen, at.x, at.y, fingers.length(), look.skin)
  for angle in [-0.9, -0.3, 0.3, 0.9] {
    line(pen, [at, at + fingers.rotate(direction(angle)) * 1.25], fingers.length() * 0.6, look.skin)
  }
}

fn side_of(sitter: Sitter, at: Point) -> F64 {
  if at.x < sitter.at().x { -1.0 } else { 1.0 }
}

fn hand_of(seat: Seat, sitter: Sitter, side: F64) -> Point {
  idle = idle_hand_of(seat, sitter, side)
  (target, extent) = match sitter.hand {
    :grabbing(place, seconds) => (place, ramp(seconds, 0.0, grab_seconds))
    :withdrawing(place, seconds, _) => (place, ramp(seconds, withdraw_seconds, 0.0))
    else => return idle
  }

  // Someone who has just changed cushions may have left the target far behind.
  if side == side_of(sitter, target) {
    idle.mix(on_seat(seat, sitter.sight().nearest(target)) - point(0.0, 10.0), extent)
  } else {
    idle
  }
}

fn idle_hand_of(seat: Seat, sitter: Sitter, side: F64) -> Point {
  look = look_of(sitter.who)
  knee = hips_of(seat, sitter)
    + point(side * look.width * 0.65, if sitter.who == :cat { 26.0 } else { 2.0 })
  overhead = on_body(seat, sitter, point(side * (look.width + 26.0), -1.6 * look.height - 16.0))
  hand = knee.mix(overhead, sitter.pose.arms_up)
  if side != sitter.snack_side() { return hand }

  hand.mix(popcorn_near(hand), sitter.pose.snacking)
}
