// A coin that has come to rest. It stays on the seat, where it can still be knocked or tipped in.
import ./coin { Coin }
import ./plane { Point, point, tick }
import ./roller { Roller }
import ./sofa { Sofa }
import ./yardstick { has_room }

const gravity = 120.0
const friction = 34.0
const longest_move = 2.0

pub data FlatCoin { coin: Coin, at: Point, velocity: Point = point(0.0, 0.0) }

pub fn FlatCoin.slide(edit self, sofa: Sofa) {
  claim has_room(sofa.sitters, @at, @coin.radius)

  start = copy @at
  pulled = @velocity - sofa.seat.slope(@at) * (gravity * tick)
  @velocity = pulled.normalize_or_zero() * max(pulled.length() - friction * tick, 0.0)
  @at += @velocity * tick
  @keep_clear(sofa)
  if (@at - start).length() <= longest_move { return }

  // A fast coin can get past the spine of someone who's just sitting down, and would be put out at
  // their far side. It stops short instead.
  @at = start
  @velocity = point(0.0, 0.0)
  @keep_clear(sofa)
}

fn FlatCoin.keep_clear(edit self, sofa: Sofa) {
  if sofa.contact(@at, @coin.radius) is some(contact) {
    @at = contact.edge
    @velocity = point(0.0, 0.0)
  }
}

// A rolling coin that runs into this one shoves it straight away from where they touch.
pub fn FlatCoin.meet(edit self, roller: Roller) {
  offset = @at - roller.at
  if offset.length() > @coin.radius + roller.coin.radius { return }

  away = offset.normalize_or_zero()
  closing_speed = (roller.velocity() - @velocity).dot(away)
  if closing_speed > 0.0 { @velocity += away * (1.7 * closing_speed) }
}
