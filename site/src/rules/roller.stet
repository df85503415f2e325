// A coin on its edge. Only this file can change its heading. The player, a slope and a bump all
// have to work through its lean and its speed.
import ./coin { Coin }
import ./plane { Direction, Point, bearing, direction, ease, ramp, tick }
import ./turning { Lean, Speed, max_speed, min_speed, turn_rate }
import ./yardstick { distance, is_near_seat }

pub const launch_speed = 44.0

// Below this speed a coin starts to wobble, and above it the wobble dies away.
pub const stall_speed = 17.0

// Past this much wobble nothing can save the coin, and it rattles down in a spiral.
const lost_wobble = 0.4
const seconds_to_fall = 3.2

// The springs give back more than they take, which is why a valley restores speed.
const downhill_pull = 115.0
const uphill_pull = 50.0

const crumb_drag = 16.0

// How far a slope across the coin's path leans it downhill.
const camber = 1.5

pub type Roller {
  pub readonly coin: Coin,
  pub readonly at: Point,
  pub readonly heading: F64,
  pub readonly speed: Speed,
  pub readonly lean: Lean = 0.0,
  // This is 0 while the coin runs true, and 1 once it lies flat.
  pub readonly wobble: F64 = 0.0,
  pub readonly seconds: F64 = 0.0,
  pub readonly distance: F64 = 0.0,
}

pub fn Roller.new(coin: Coin, at: Point, heading: F64, speed: Speed = launch_speed) -> Roller {
  Roller { coin, at, heading, speed }
}

pub fn Roller.velocity(self) -> Point { direction(@heading) * @speed }

pub fn Roller.is_rattling(self) -> Bool { @wobble >= lost_wobble }

pub fn Roller.is_flat(self) -> Bool { @wobble >= 1.0 }

// How far the coin is through its last spiral, from 0 to 1.
pub fn Roller.rattle(self) -> F64 { ramp(@wobble, lost_wobble, 1.0) }

// The lean to ask for to head toward a place.
pub fn Roller.lean_toward(self, target: Point) -> Lean {
  (2.5 * bearing(@heading, target - @at)).clamp(-1.0, 1.0)
}

// Whether a tick turned the coin by just what its lean, size and speed called for.
pub spec fn turned_lawfully(before: Roller, after: Roller) -> Bool {
  rate = turn_rate(before.lean, before.coin.radius, before.speed)
  identical(after.heading, before.heading + rate * tick)
}

// Whether a tick took the coin along its heading, as far as its speed called for.
pub spec fn traveled_lawfully(before: Roller, after: Roller) -> Bool {
  stride = after.speed * tick
  identical(after.at.x, before.at.x + after.heading.cos() * stride)
    and identical(after.at.y, before.at.y + after.heading.sin() * stride)
}

// Rolls for one tick. `steer` is the lean that the player asks for, and `slope` points uphill.
pub fn Roller.roll(edit self, steer: Lean, slope: Point, is_on_crumbs: Bool) {
  claim turned_lawfully(old self, self) and traveled_lawfully(old self, self)
  claim @coin == old @coin

  // A rolling coin never stands still or leaps.
  claim if is_near_seat(old @at) { 0.04 <= distance(old @at, @at) <= 0.59 }

  @heading += turn_rate(@lean, @coin.radius, @speed) * tick
  ahead: Direction = direction(@heading)
  goal = @wanted_lean(steer) - camber * ahead.cross(slope)
  @lean = ease(@lean, goal, 26.0 / @coin.radius).clamp(-1.0, 1.0)
  gain = @acceleration(ahead.dot(slope)) - if is_on_crumbs { crumb_drag } else { 0.0 }
  @speed = (@speed + gain * tick).clamp(min_speed, max_speed)
  @wobble = (@wobble + @wobble_rate() * tick).clamp(0.0, 1.0)
  @at = advance(@at, ahead, @speed)
  @distance += @speed * tick
  @seconds += tick
}

fn advance(from: Point, ahead: Direction, speed: Speed) -> Point {
  claim if is_near_seat(from) { 0.04 <= distance(from, result) <= 0.59 }
  claim if is_near_seat(from) {
    (result.x - from.x).abs() <= 0.6 and (result.y - from.y).abs() <= 0.6
  }

  from + ahead * (speed * tick)
}

// Holds the coin at the edge of something soft, whose side faces `outward`. Upholstery has no
// bounce, so it slows the coin and tips it away, and the coin then turns by its own lean.
pub fn Roller.scrape(edit self, edge: Point, outward: Point) {
  claim identical(@heading, old @heading) and @coin == old @coin and identical(@at, edge)

  ahead = direction(@heading)
  head_on = max(-ahead.dot(outward), 0.0)
  @at = edge
  @speed = (@speed * (1.0 - 1.4 * head_on * tick)).clamp(min_speed, max_speed)
  if head_on > 0.0 and not @is_rattling() {
    @lean = ease(@lean, side_of(ahead.cross(outward)), 30.0 * head_on).clamp(-1.0, 1.0)
  }
}

// As a coin wobbles, it heeds the player less, and falls toward the side that it's on.
fn Roller.wanted_lean(self, steer: Lean) -> F64 {
  falling = ramp(@wobble, lost_wobble / 3.0, lost_wobble)
  steer * (1.0 - falling) + side_of(@lean) * 2.0 * falling
}

fn Roller.acceleration(self, climb: F64) -> F64 {
  if @is_rattling() { return -0.5 * @speed }

  // Lint builds up on the rim, so that no coin can ride the valleys all night.
  drag = 1.6 + 9.0 / @coin.radius + 0.012 * @seconds * @seconds
  pull = if climb > 0.0 { uphill_pull } else { downhill_pull }
  -climb * pull - drag
}

fn Roller.wobble_rate(self) -> F64 {
  if @speed < stall_speed or @is_rattling() { 1.0 / seconds_to_fall } else { -0.8 }
}

fn side_of(amount: F64) -> F64 {
  if amount < 0.0 { -1.0 } else { 1.0 }
}
