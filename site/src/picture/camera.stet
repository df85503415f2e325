// Goes from the seat to the scene, which has a fixed size, and from the scene to the canvas.
import ../rules/plane { Point, point }
import ../rules/seat { Seat, seat_depth, seat_width }

pub const scene_width = 1280.0
pub const scene_height = 740.0
pub const scene_middle = scene_width / 2.0

// Where the back of the seat is in the scene, and how far down each step toward the front goes.
const back_row = 352.0
pub const row_height = 2.15

const front_sag = 0.55

// A narrow canvas shows only this much of the scene, so that the coin stays big enough to see.
const narrowest_view = 640.0

// Things are drawn larger toward the front of the seat.
pub fn zoom_at(y: F64) -> F64 { 2.75 + 0.5 * y / seat_depth }

pub fn project(at: Point, height: F64) -> Point {
  zoom = zoom_at(at.y)
  point(
    scene_middle + (at.x - seat_width / 2.0) * zoom,
    back_row + at.y * row_height - height * zoom * 0.85,
  )
}

// The picture carries each valley on to the front edge, at a share of its depth, so that a whole
// cushion sinks and tips with its sitter. The valley's walls still slope the way that they do.
pub fn drawn_height(seat: Seat, at: Point) -> F64 {
  seat.height(at) - seat.valleys.sum(valley => {
    level_with = point(at.x, valley.at.y)
    if at.y > valley.at.y { front_sag * (valley.sag(level_with) - valley.sag(at)) } else { 0.0 }
  })
}

// Where a point of the cloth is in the scene.
pub fn on_seat(seat: Seat, at: Point) -> Point { project(at, drawn_height(seat, at)) }

// The place on the cloth that's drawn at a point of the scene. Above and below the seat, it's a
// place behind the back or past the front edge.
pub fn unproject(seat: Seat, at: Point) -> Point {
  // No valley is steep enough to hide any cloth, so what's nearer is always drawn lower down.
  var back = -seat_depth, front = max((at.y - back_row) / row_height, 0.0) + seat_depth
  for _ in 0..44 {
    middle = (back + front) / 2.0
    if on_seat(seat, in_column(at.x, middle)).y < at.y { back = middle } else { front = middle }
  }

  in_column(at.x, front)
}

// The place that's `y` from the back, and is drawn `scene_x` across the scene.
fn in_column(scene_x: F64, y: F64) -> Point {
  point(seat_width / 2.0 + (scene_x - scene_middle) / zoom_at(y), y)
}

// The part of the scene that a canvas shows.
pub data Frame { corner: Point, size: Point, zoom: F64 }

// Fits the scene to a canvas. If that's narrow, it shows the part around `focus_x`.
pub fn Frame.new(canvas: Point, focus_x: F64) -> Frame {
  wanted_width = (scene_width * canvas.x / 760.0).clamp(narrowest_view, scene_width)
  fit(canvas, wanted_width, focus_x)
}

pub fn Frame.whole(canvas: Point) -> Frame { fit(canvas, scene_width, scene_middle) }

fn fit(canvas: Point, wanted_width: F64, focus_x: F64) -> Frame {
  zoom = min(canvas.x / wanted_width, canvas.y / scene_height)
  size = canvas / zoom
  spare = scene_width - size.x
  left = if spare > 0.0 { (focus_x - size.x / 2.0).clamp(0.0, spare) } else { spare / 2.0 }
  Frame { corner: point(left, (scene_height - size.y) / 2.0), size, zoom }
}

pub fn Frame.to_scene(self, pixel: Point) -> Point { @corner + pixel / @zoom }

// How far across the scene the camera looks. It moves by the game's clock, so it stops in a pause.
pub type Pan { pub readonly x: F64, clock: F64 }

pub fn Pan.new(clock: F64) -> Pan { Pan { x: 0.0, clock } }

// The clock goes back when an evening starts afresh, and the camera then cuts to the focus.
pub fn Pan.follow(edit self, focus: Point?, clock: F64) {
  if focus is some(at) { @x += (at.x - @x) * min(4.0 * (clock - @clock).abs(), 1.0) }
  @clock = clock
}
