import math { pi }
import ./character { Character }
import ./hand { Hand }
import ./plane { Point, direction, point, ramp, tick }
import ./pose { Activity, Pose, pose_for }
import ./roller { Roller }
import ./seat { Seam, Valley, cushion_count, cushion_width }
import ./sight { Sight }
import ./yardstick { sees_and_reaches, spread_slowly }

pub const pocket_radius = 8.0

// How far from the sofa's back everyone sits.
pub const hips_row = 20.0

pub type Cushion = Int where 0 <= it < cushion_count
pub type Routine = List<Activity> where it.size > 0
pub type Share = F64 where 0.0 <= it <= 1.0

// Where someone sits during a show, and what they do there, over and over.
pub data Part { who: Character, cushion: Cushion, routine: Routine }

pub type Sitter {
  pub readonly who: Character,
  pub readonly cushion: Cushion = 0,
  // This is 0 for someone who's out of the room, and 1 once they've sat right down.
  pub readonly seated: Share = 0.0,
  pub readonly activity: Activity = :watch,
  pub readonly pose: Pose = Pose {},
  pub readonly hand: Hand = :resting,
}

pub fn Sitter.new(who: Character) -> Sitter { Sitter { who } }

// Plays one tick of a part, some seconds into the show. Someone who has no part gets up and goes.
pub fn Sitter.act(edit self, part: read Part?, seconds: F64) {
  claim spread_slowly(old self, self)
  claim @who == old @who and identical(@hand, old @hand)

  if part is some(next) and @seated == 0.0 { @cushion = next.cushion }

  if part is some(own) and own.cushion == @cushion {
    (activity, elapsed) = activity_at(own.routine, seconds)
    @activity = activity
    @pose += (pose_for(activity, elapsed, @snack_side()) - @pose) * (4.0 * tick)
    @seated = min(@seated + 2.0 * tick, 1.0)
  } else {
    @seated = max(@seated - 3.0 * tick, 0.0)
  }
}

// The activity that a routine has come to, and how long that has been going on.
fn activity_at(routine: Routine, seconds: F64) -> (Activity, F64) {
  var elapsed = seconds.floor_mod(routine.sum(activity => activity.seconds))
  for activity in routine {
    if elapsed < activity.seconds { return (activity, elapsed) }
    elapsed -= activity.seconds
  }

  // Rounding can carry the time just past the routine's end.
  (routine[0], 0.0)
}

// Keeps an eye out for the coin for one tick, and returns whether they've caught it.
pub fn Sitter.watch(edit self, roller: Roller?) -> Bool {
  claim identical(self, Sitter { ..old self, hand: @hand })

  spec has_chance = roller is some(coin) and sees_and_reaches(old self, coin.at)
  claim if result or @hand.is_after_coin() { has_chance }
  claim if result { old @hand is :grabbing(_, _) }

  // Nobody who could go for a coin overlooks it.
  claim if has_chance and old @hand is :resting | :noticing(_) { @hand.is_after_coin() }

  sight = @sight()
  @hand.follow(sight, @who.reflex, roller)
}

pub fn Sitter.sight(self) -> Sight {
  Sight {
    from: @at(),
    facing: direction(pi / 2.0 - @pose.gaze),
    are_eyes_open: @is_seated() and @pose.eyes > 0.5,
    reach: @who.reach,
  }
}

pub fn Sitter.is_seated(self) -> Bool { @seated >= 1.0 }

pub fn Sitter.at(self) -> Point { point((F64(@cushion) + 0.5) * cushion_width, hips_row) }

// A sitter leans right against the sofa's back, which leaves no gap for a coin to wedge in.
pub fn Sitter.spine_near(self, at: Point) -> Point { point(@at().x, min(at.y, @at().y)) }

// How far the body spreads from the spine.
pub fn Sitter.girth(self) -> F64 {
  @seated * if @who == :cat { 16.0 } else { 22.0 }
}

pub fn Sitter.covers(self, at: Point) -> Bool { (at - @spine_near(at)).length() < @girth() }

// There's a bowl behind each pair of cushions, so it's to the right (1) or the left (-1).
pub fn Sitter.snack_side(self) -> F64 {
  if @cushion % 2 == 0 { 1.0 } else { -1.0 }
}

// A pocket lies open on the cushion, on the side that its owner leans to for a snack.
pub fn Sitter.pocket(self) -> Point? {
  if not @who.has_pocket or not @is_seated() { return none }
  @at() + point(22.0 * @snack_side(), 24.0)
}

pub fn Sitter.valley(self) -> Valley {
  Valley {
    at: @at() + point(21.0 * @pose.tilt, 26.0 + 24.0 * @pose.sprawl),
    depth: @who.weight * @pose.press * ramp(@seated, 0.5, 1.0),
    spread: 34.0 + 6.0 * @pose.sprawl,
  }
}

// Leaning drags the cushion along, which opens the seam on its other side.
pub fn Sitter.pulls_open(self, seam: Seam) -> Bool {
  offset = seam.x - @at().x
  @is_seated() and offset.abs() < cushion_width and @pose.tilt * offset.sign() < -0.5
}
