import browser
import math { pi, tau }
import ../rules/coin { Coin }
import ../rules/plane { Point, direction, point }
import ../rules/roller { Roller }
import ../rules/seat { Seat }
import ./camera { drawn_height, on_seat, project }
import ./pen { Pen, disc, glow, line, placed }

// Coins are drawn a little larger than life.
const enlargement = 1.25

pub table Metal | face: Literal | shine: Literal | rim: Literal {
  copper        | "#e08a52"     | "#ffc49a"      | "#7e3f1e"
  silver        | "#cfd6df"     | "#ffffff"      | "#59627a"
  brass         | "#f0bd45"     | "#fff0b0"      | "#86590f"
}

pub table metal_of(coin: Coin) -> Metal {
  :penny  => :copper
  :dollar => :brass
  else    => :silver
}

// Where a coin is in the scene. `across` and `down` are where two radii at right angles reach to.
pub data Face { middle: Point, across: Point, down: Point }

pub fn Face.rim(self) -> List<Point> {
  List.filled_by(21, step => {
    around = direction(F64(step) * tau / 20.0)
    @middle + @across * around.x + @down * around.y
  })
}

pub fn draw_coin(pen: Pen, coin: Coin, face: Face) {
  Face { middle, across, down } = face
  (metal, rim) = (metal_of(coin), face.rim())
  line(pen, rim, 5.5, metal.rim)
  line(pen, rim, 3, metal.shine)
  placed(pen, middle, () => {
    // Whichever side is toward us, its figures mustn't be mirrored.
    right = across * (across.cross(down).sign() / 20.0)
    pen.transform(right.x, right.y, down.x / 20.0, down.y / 20.0, 0, 0)
    disc(pen, 0, 0, 19, metal.face)
    pen.font = "bold 21px Arial, sans-serif"
    pen.fill_style = metal.rim
    pen.fill_text(coin.figure(), 0, 1)
  })
}

pub fn draw_facing_coin(pen: Pen, coin: Coin, middle: Point, zoom: F64) {
  radius = coin.radius * zoom
  draw_coin(pen, coin, Face { middle, across: point(radius, 0.0), down: point(0.0, radius) })
}

pub fn flat_face(seat: Seat, coin: Coin, at: Point) -> Face {
  radius = coin.radius * enlargement
  middle = on_seat(seat, at)
  across = on_seat(seat, at + point(radius, 0.0)) - middle
  Face { middle, across, down: on_seat(seat, at + point(0.0, radius)) - middle }
}

pub fn draw_roller(pen: Pen, seat: Seat, roller: Roller) {
  radius = roller.coin.radius * enlargement
  shadow = project(place_under(roller), drawn_height(seat, roller.at))
  glow(pen, shadow, radius * 5.0, radius * 2.6, "0 12 20", 0.7)
  draw_coin(pen, roller.coin, rolling_face(seat, roller))
}

pub fn rolling_face(seat: Seat, roller: Roller) -> Face {
  radius = roller.coin.radius * enlargement
  ground = drawn_height(seat, roller.at)
  ahead = direction(roller.heading) * radius
  rise = radius * tilt_of(roller).cos()
  under = place_under(roller)
  middle = project(under, ground + rise)
  forward = project(under + ahead, ground + rise) - middle
  down = project(under - overhang_of(roller), ground) - middle
  spin = direction(roller.distance / radius)
  Face { middle, across: forward * spin.x + down * spin.y, down: down * spin.x - forward * spin.y }
}

// At the end of its spiral, a coin's rim runs around a middle that stays put.
fn place_under(roller: Roller) -> Point {
  roller.at + overhang_of(roller) * (1.0 - roller.rattle())
}

// How far the coin's middle is to the side of where it touches the seat.
fn overhang_of(roller: Roller) -> Point {
  direction(roller.heading + pi / 2.0) * (roller.coin.radius * enlargement * tilt_of(roller).sin())
}

// The angle from upright at which a coin is drawn.
fn tilt_of(roller: Roller) -> F64 {
  rattle = roller.rattle()
  shiver = 0.4 * roller.wobble * (1.0 - rattle) * (roller.seconds * 26.0).sin()
  roller.lean * (0.45 + rattle * (pi / 2.0 - 0.45)) + shiver
}
