// A coin that has come to rest. It stays on the seat, where it can still be knocked or tipped in.
import ./coin { Coin }
import ./fate { Outcome, fall, is_fair, may_stay }
import ./lengths { short_move_ends_somewhere }
import ./plane { Point, point, tick }
import ./roller { Roller }
import ./sofa { Sofa, is_a_stride_from }
import ./yardstick { distance, has_room, is_near_seat, is_nearly_on_seat }

const gravity = 120.0
const cloth_friction = 34.0
const crumb_friction = 68.0
const longest_move = 2.0

// Each show has one roll, so its number, `rolled_in`, tells apart two coins of a kind.
pub data FlatCoin { coin: Coin, at: Point, velocity: Point = point(0.0, 0.0), rolled_in: Size }

// A coin that's pressed against a sitter, the back or an arm has stopped.
pub fn FlatCoin.is_sliding(self) -> Bool { @velocity != point(0.0, 0.0) }

// It has room where it lies, and there's nothing there for it to fall into or off.
pub spec fn FlatCoin.may_lie_on(self, sofa: Sofa) -> Bool {
  has_room(sofa.sitters, @at, @coin.radius) and may_stay(@coin, @at, 0.0, sofa.seat, sofa.sitters)
}

// Whether one of these coins is of this kind, and no more than a tick's move from this place.
pub spec fn lay_near(coins: [FlatCoin], coin: Coin, at: Point) -> Bool {
  any flat in coins { flat.coin == coin and distance(flat.at, at) <= 2.0 }
}

// Plays one tick for the coins that lie flat. Those that fall are taken out, and returned.
pub fn slide_all(
  edit coins: List<FlatCoin>,
  sofa: Sofa,
  roller: Roller?,
  clock: F64,
) -> List<Outcome> {
  proved require every flat in coins { is_nearly_on_seat(sofa.sitters, flat.at, flat.coin.radius) }

  claim every flat in coins { flat.may_lie_on(sofa) }
  claim every outcome in result { is_fair(outcome.fate, outcome.at, sofa.seat, sofa.sitters) }
  claim every outcome in result { outcome.fate is not :grabbed(_) }
  claim every flat in coins { lay_near(old coins, flat.coin, flat.at) }
  claim every outcome in result { lay_near(old coins, outcome.coin, outcome.at) }
  claim every kind: Coin {
    (old coins).count(flat => flat.coin == kind)
      == coins.count(flat => flat.coin == kind) + result.count(outcome => outcome.coin == kind)
  }

  claim (old coins).sum(flat => flat.coin.cents)
    == coins.sum(flat => flat.coin.cents) + result.sum(outcome => outcome.coin.cents)

  var fallen = List<Outcome>()
  for index in reverse 0..coins.size {
    invariant every flat in coins[index..] { flat.may_lie_on(sofa) }
    invariant every flat in coins[index..] { lay_near(old coins, flat.coin, flat.at) }
    invariant every earlier in 0..index { identical(coins[earlier], (old coins)[earlier]) }

    var flat = coins[index]
    if roller is some(rolling) { flat.meet(rolling) }
    flat.slide(sofa)

    // A flat coin can't carry over a crack as a rolling one does, so its speed doesn't count.
    if fall(flat.coin, flat.at, point(0.0, 0.0), sofa.seat, sofa.sitters) is some(fate) {
      fallen.push(Outcome { coin: flat.coin, fate, at: flat.at, clock, rolled_in: flat.rolled_in })
      _ = coins.remove(index)
    } else {
      coins[index] = flat
    }
  }

  fallen
}

pub fn FlatCoin.slide(edit self, sofa: Sofa) {
  claim if is_near_seat(old @at) { has_room(sofa.sitters, @at, @coin.radius) }
  claim if is_nearly_on_seat(sofa.sitters, old @at, @coin.radius) { distance(old @at, @at) <= 2.0 }
  claim @coin == old @coin

  start = copy @at
  friction = if sofa.seat.has_crumbs(@at) { crumb_friction } else { cloth_friction }
  pulled = @velocity - sofa.seat.slope(@at) * (gravity * tick)
  @velocity = pulled.normalize_or_zero() * max(pulled.length() - friction * tick, 0.0)
  @at += @velocity * tick
  @keep_clear(sofa)
  if (@at - start).length() <= longest_move {
    proof if is_near_seat(start) { short_move_ends_somewhere(start, @at) }
    return
  }

  // A fast coin can get past the spine of someone who's just sitting down, and would be put out at
  // their far side. It stops short instead.
  @at = start
  @velocity = point(0.0, 0.0)
  @keep_clear(sofa)
}

fn FlatCoin.keep_clear(edit self, sofa: Sofa) {
  claim if (old @at).is_finite() or @at.is_finite() { has_room(sofa.sitters, @at, @coin.radius) }
  claim if is_nearly_on_seat(sofa.sitters, old @at, @coin.radius) { distance(old @at, @at) <= 1.6 }
  claim @coin == old @coin

  prove if is_nearly_on_seat(sofa.sitters, @at, @coin.radius) {
    is_a_stride_from(@at, @at, @coin.radius, sofa.sitters)
  }

  if sofa.contact(@at, @coin.radius) is some(contact) {
    @at = contact.edge
    @velocity = point(0.0, 0.0)
  }
}

// A rolling coin that runs into this one shoves it straight away from where they touch.
pub fn FlatCoin.meet(edit self, roller: Roller) {
  offset = @at - roller.at
  if offset.length() > @coin.radius + roller.coin.radius { return }

  away = offset.normalize_or_zero()
  closing_speed = (roller.velocity() - @velocity).dot(away)
  if closing_speed > 0.0 { @velocity += away * (1.7 * closing_speed) }
}
