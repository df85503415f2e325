// The sofa with everyone on it, which is all that a coin can meet.
import ./body { Contact, all_spread_slowly, put_out_nearby, side_clears_others, side_near }
import ./character { Character }
import ./coin { Radius }
import ./crumbs { Crumbs }
import ./lengths { walls_bring_closer }
import ./plane { Point, ease, point, tick }
import ./roller { Roller, traveled_lawfully, turned_lawfully }
import ./seat { Seat, seat_width }
import ./shows { Show }
import ./sitter { Sitter }
import ./turning { Lean }
import ./yardstick {
  distance, has_room, is_inside, is_near_seat, is_nearly_on_seat, is_on_seat, is_touching,
  sees_and_reaches,
}

pub type Sofa { pub readonly sitters: List<Sitter>, pub readonly seat: Seat, seconds: F64 = 0.0 }

pub fn Sofa.new() -> Sofa {
  Sofa { sitters: Character.all.map(who => Sitter(who)), seat: Seat.empty() }
}

// Sweeps away the crumbs that were there, and leaves these.
pub fn Sofa.scatter(edit self, take crumbs: List<Crumbs>) { @seat.crumbs = crumbs }

// Lets everyone shift for one tick, and reshapes the seat under them. `move_ticks` times a move.
pub fn Sofa.shift(edit self, show: Show, move_ticks: Size) {
  claim every at: Point, radius: Radius {
    if is_on_seat(old @sitters, at, radius) { is_nearly_on_seat(@sitters, at, radius) }
  }

  @seconds += tick
  for edit sitter in @sitters { sitter.act(show.part_of(sitter.who, move_ticks), @seconds) }

  prove every at: Point, radius: Radius {
    if is_on_seat(old @sitters, at, radius) { is_nearly_on_seat(@sitters, at, radius) }
  } by {
    all_spread_slowly(old @sitters, @sitters, at, radius)
  }

  @seat.valleys = @sitters.map(sitter => sitter.valley())
  for edit crack in @seat.cracks {
    is_held = crack.seam == show.seam or @sitters.any(sitter => sitter.pulls_open(crack.seam))
    crack.gape = ease(crack.gape, if is_held { 1.0 } else { 0.0 }, 5.0)
  }
}

// Only something that's in its way can take a coin off its heading.
pub spec fn traveled_or_was_held(before: Roller, after: Roller, sitters: [Sitter]) -> Bool {
  traveled_lawfully(before, after) or is_touching(sitters, after.at, after.coin.radius)
}

// Rolls a coin over the seat for one tick.
pub fn Sofa.carry(self, edit roller: Roller, steer: Lean) {
  claim turned_lawfully(old roller, roller) and roller.coin == old roller.coin
  claim if is_near_seat(old roller.at) { has_room(@sitters, roller.at, roller.coin.radius) }
  claim if is_near_seat(old roller.at) { traveled_or_was_held(old roller, roller, @sitters) }
  claim if is_nearly_on_seat(@sitters, old roller.at, roller.coin.radius) {
    distance(old roller.at, roller.at) <= 1.6
  }

  roller.roll(steer, @seat.slope(roller.at), is_on_crumbs: @seat.has_crumbs(roller.at))
  prove if is_near_seat(old roller.at) { roller.at.is_finite() }
  if @contact(roller.at, roller.coin.radius) is some(contact) {
    roller.scrape(contact.edge, contact.outward)
    prove if is_near_seat(old roller.at) { is_touching(@sitters, roller.at, roller.coin.radius) }
  }
}

// Gives every sitter a tick to go for the coin, and returns one who caught it.
pub fn Sofa.watch(edit self, roller: Roller?) -> Character? {
  claim every sitter in @sitters {
    sitter.hand is :resting | :withdrawing(_, _, _) or may_grab(sitter, roller)
  }

  claim if result is some(who) {
    any sitter in @sitters { sitter.who == who and may_grab(sitter, roller) }
  }

  claim if result is some(who) { was_reaching(old @sitters, who) }

  var catcher: Int? = none
  for index in 0..@sitters.size {
    invariant if catcher is some(found) { 0 <= found < index and may_grab(@sitters[found], roller) }

    // Once one hand has the coin, it isn't there for the next.
    if @sitters[index].watch(if catcher is none { roller } else { none }) { catcher = index }
  }

  @sitters[try catcher].who
}

pub spec fn was_reaching(sitters: [Sitter], who: Character) -> Bool {
  any sitter in sitters { sitter.who == who and sitter.hand is :grabbing(_, _) }
}

pub spec fn may_grab(sitter: Sitter, roller: Roller?) -> Bool {
  roller is some(coin) and sees_and_reaches(sitter, coin.at)
}

// Whether a coin that was on the seat at `from` could have rolled to `at` in a tick.
pub spec fn is_a_stride_from(from: Point, at: Point, radius: Radius, sitters: [Sitter]) -> Bool {
  is_nearly_on_seat(sitters, from, radius) and is_near_seat(at) and distance(from, at) <= 0.59
}

// What a coin of this radius is pressed against: the back, an arm or a sitter. Where a sitter meets
// the back, the edge is clear of both, and it's the sitter who tips the coin away.
pub fn Sofa.contact(self, at: Point, radius: Radius) -> Contact? {
  spec place = result?.edge else at
  claim if at.is_finite() or place.is_finite() { has_room(@sitters, place, radius) }
  claim if result is some(contact) and at.is_finite() {
    is_touching(@sitters, contact.edge, radius)
  }

  claim every from: Point {
    if is_a_stride_from(from, at, radius, @sitters) { distance(from, place) <= 1.6 }
  }

  inside = point(at.x.clamp(radius, seat_width - radius), max(at.y, radius))
  prove every from: Point {
    if is_a_stride_from(from, at, radius, @sitters) {
      is_near_seat(inside) and distance(from, inside) <= 0.6
    }
  } by {
    walls_bring_closer(from, at, inside)
  }

  // A cushion has two sitters for a moment, while one gets up and the other sits down.
  in_the_way = @sitters.filter(sitter => sitter.covers(inside))
  if in_the_way.max_by(sitter => sitter.girth()) is some(widest) {
    side = side_near(widest, inside)
    prove every other in @sitters { not is_inside(other, side.edge) } by {
      side_clears_others(widest, other, side.edge)
    }

    prove every from: Point {
      if is_a_stride_from(from, at, radius, @sitters) { distance(from, side.edge) <= 1.6 }
    } by {
      put_out_nearby(widest, from, inside, side.edge)
    }

    return side
  }

  prove every other in @sitters { not is_inside(other, inside) }
  if inside == at { return none }
  Contact { edge: inside, outward: (inside - at).normalize_or_zero() }
}
