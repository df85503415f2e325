import random
import ./character { Character }
import ./forecast { Forecast }
import ./plane { Point }
import ./rule_helpers { lying, play_on_to_next_show, roll_along, the_rug, waited }
import ./seat { Seam, seat_depth }
import ./week/monday

test "the chosen coin is the one that leaves the purse" {
  var evening = Evening(:monday)
  evening.choose(2)
  evening.choose(3)
  evening.launch()
  expect evening.roller()?.coin == :quarter and evening.choices() == [:nickel, :dime, :penny]
}

test "choosing or launching during a roll does nothing" {
  var evening = Evening(:monday)
  evening.launch()
  before = copy evening
  evening.choose(1)
  evening.launch()
  expect evening == before
}

test "a coin at rest counts once a later coin knocks it into a crack" {
  start = with_flat_coins(one_coin_evening(8, :dime), [lying(:half, point(226.0, 90.0))])
  var evening = waited(start, 1)
  expect evening.cents_banked() == 0
  evening = Evening {
    ..evening,
    purse: [],
    phase: :rolling(Roller(:dime, point(214.0, 90.0), 0.0)),
  }

  later = waited(evening, 1)
  expect later.cents_banked() == 50 and later.flat_coins.is_empty()
}

test "no show is won without leaning" {
  var evening = waited(one_coin_evening(each(0..monday.lineup.shows.size), :quarter), 1)
  roll_along(edit evening, [])
  expect evening.cents_banked() == 0
}

type Steer = Int where -1 <= it <= 1

// Each of the leans is held for half a second, over and over.
test "however it's steered, an evening ends with every coin somewhere" (
  day: Day,
  leans: [Steer; 7],
) {
  set_time_limit(120s)
  var evening = Evening(day), ticks = 0
  while evening.phase is not :over {
    evening.launch()
    evening.step(F64(leans[ticks / 60 % leans.size]))
    ticks += 1
    if evening.roller() is some(roller) {
      expect roller.seconds < 45.0
      expect 0.0 <= roller.at.x <= seat_width and 0.0 <= roller.at.y <= seat_depth
    }
  }

  coins = evening.outcomes.map(outcome => outcome.coin) + evening.flat_coins.map(flat => flat.coin)
  expect coins.sorted_by(coin => coin.cents) == day.lineup().purse.sorted_by(coin => coin.cents)
}

test "wherever a coin ends up, it's known by the show that it was rolled in" (day: Day, seed: u64) {
  set_time_limit(120s)
  var rng = random.new(seed), evening = Evening(day), pointer = point(0.0, 0.0)
  while evening.phase is not :over {
    if evening.phase is :choosing(_) { pointer = point(320.0 * rng.float(), 110.0 * rng.float()) }
    evening.launch()
    evening.step(evening.roller().map(roller => roller.lean_toward(pointer)) else 0.0)
  }

  coins = evening.outcomes.map(outcome => (outcome.rolled_in, outcome.coin))
    + evening.flat_coins.map(flat => (flat.rolled_in, flat.coin))
  expect coins.sorted_by(found => found.0).map(found => found.1) == day.lineup().purse
  expect Set.of(coins.map(found => found.0)).size == coins.size
}

// Every coin that has been rolled, and where it is or where it left the seat.
fn places(evening: Evening) -> List<(Coin, Point)> {
  var found = evening.flat_coins.map(flat => (flat.coin, flat.at))
  if evening.roller() is some(roller) { found.push((roller.coin, roller.at)) }
  found + evening.outcomes.map(outcome => (outcome.coin, outcome.at))
}

// This has the measurements written out, so that it doesn't share a mistake with the sofa's.
fn is_clear(sofa: Sofa, coin: Coin, at: Point) -> Bool {
  coin.radius <= at.x <= 320.0 - coin.radius
    and coin.radius <= at.y
    and sofa.sitters.all(sitter => {
      half_width = sitter.seated * if sitter.who == :cat { 16.0 } else { 22.0 }
      offset = point(at.x - 40.0 - 80.0 * F64(sitter.cushion), max(at.y - 20.0, 0.0))
      offset.length() >= half_width - 1e-6
    })
}

// Plays one tick, in which no coin may jump, or end up inside anything.
fn step_smoothly(edit evening: Evening, steer: Lean) {
  before = places(evening)
  evening.step(steer)
  for (coin, at) in places(evening) {
    expect before.any(((other, from)) => other == coin and (at - from).length() <= 2.0)
  }

  if evening.roller() is some(roller) { expect is_clear(evening.sofa, roller.coin, roller.at) }
  for flat in evening.flat_coins { expect is_clear(evening.sofa, flat.coin, flat.at) }
}

// Plays a roll to its end, with the pointer held on a place or with no lean, and returns its path.
fn roll_smoothly(edit evening: Evening, pointer: Point?) -> List<Point> {
  evening.launch()
  var path = List<Point>()
  while evening.roller() is some(roller) {
    expect roller.seconds < 45.0
    path.push(roller.at)
    step_smoothly(edit evening, pointer.map(place => roller.lean_toward(place)) else 0.0)
  }

  path
}

const walts_collar = point(284.57, -24.19)

test "a coin that's led along the back into Walt is held at the side that it came from" {
  var evening = waited(Evening(:monday), each(1, 4))
  path = roll_smoothly(edit evening, walts_collar)
  expect path.map(at => at.x).max() == 258.0
}

test "a coin that runs along the back into the cat is held at its side" {
  var evening = waited(one_coin_evening(1, :quarter), 6)
  path = roll_smoothly(edit evening, none)
  expect path.has(point(56.0, 4.9)) and path.all(at => at.x >= 56.0)
}

// The dots carry a copy of the coin for a second, over a sofa that keeps still.
test "the path that the dots foresee into a sitter's side is the one that the coin takes" {
  var evening = waited(one_coin_evening(1, :quarter), 6)
  evening.launch()
  while evening.roller() is some(roller) and roller.at.x > 70.0 { evening.step(0.0) }

  still = copy evening.sofa
  var foreseen = evening.roller() else panic("the roll ended before it neared the cat")
  for _ in 0..120 {
    still.carry(edit foreseen, 0.0)
    evening.step(0.0)
    expect evening.roller() is some(roller) and (roller.at - foreseen.at).length() < 0.5
  }

  expect foreseen.at == point(56.0, 4.9)
}

// Plays the game's own tick for a second. Each has a fresh copy of the sofa, so nobody moves.
fn expect_true_forecast(still: Sofa, start: Roller, steer: Lean) {
  forecast = Forecast(still, start, steer)
  var roller = start, passed = List<Roller>(), exit: (Fate, Point)? = none
  for ticks in 1..=120 {
    var sofa = copy still
    fate = roll(edit sofa, edit roller, steer)
    if roller.is_rattling() { break }
    if fate is some(end) {
      exit = (end, roller.at)
      break
    }

    if ticks % 10 == 0 { passed.push(roller) }
  }

  expect forecast.exit == exit and forecast.dots == passed
}

test "from anywhere, the dots follow the coin until it falls or rattles" (day: Day, seed: u64) {
  var rng = random.new(seed)
  start = one_coin_evening(rng.below(day.lineup().shows.size), :dime, day: day)
  sofa = waited(start, 1 + rng.below(6)).sofa
  for _ in 0..20 {
    at = point(7.0 + 306.0 * rng.float(), 45.0 + 75.0 * rng.float())
    speed = 5.0 + 65.0 * rng.float()
    roller = Roller(Coin.all[rng.below(6)], at, 2.0 * pi * rng.float(), speed: speed)
    expect_true_forecast(sofa, roller, 2.0 * rng.float() - 1.0)
  }
}

test "Walt eases aside a coin that's right under his spine" {
  var evening = with_flat_coins(one_coin_evening(0, :dime), [lying(:half, point(280.0, 5.7))])
  for _ in 0..10 * 120 { step_smoothly(edit evening, 0.0) }
  expect evening.flat_coins.map(flat => flat.at) == [point(302.0, 5.7)]
}

test "with no lean, every coin rolls smoothly to its end in every show" {
  set_time_limit(120s)
  var start = one_coin_evening(each(0..monday.lineup.shows.size), Coin.all[each(0..6)])
  for _ in 1..=12 {
    start = waited(start, 1)
    var evening = copy start
    _ = roll_smoothly(edit evening, none)
  }
}

// The pointer is often behind the seat, which drives coins along the back and into its corners.
test "wherever the pointer is held, no coin jumps or gets inside anything" (day: Day, seed: u64) {
  set_time_limit(120s)
  var rng = random.new(seed), evening = Evening(day)
  while evening.phase is not :over {
    for _ in 0..rng.below(600) { step_smoothly(edit evening, 0.0) }
    evening.choose(rng.below(3))
    pointer = point(rng.float() * 360.0 - 20.0, rng.float() * 140.0 - 60.0)
    _ = roll_smoothly(edit evening, pointer)
    while evening.phase is :interval(_, _, _) { step_smoothly(edit evening, 0.0) }
  }
}

// Places from the middle of a cushion's back: on a spine, at its end, a hair off it, and well off.
const acrosses = [0.0, 1e-9, -0.1, 5.0, -15.0]
const forwards = [5.7, 12.0, 20.0, 20.1, 35.0]

test "whoever sits down eases a coin aside, wherever it lies" {
  set_time_limit(120s)
  show_number = each(0..monday.lineup.shows.size)
  var sofa = Sofa()
  if show_number > 0 {
    for _ in 0..120 { sofa.shift(monday.lineup.shows[show_number - 1]) }
  }

  middle = each(40.0, 120.0, 200.0, 280.0)
  for across in acrosses {
    for forward in forwards {
      at = point(middle + across, forward)
      if not is_clear(sofa, :half, at) { continue }

      var evening = with_flat_coins(show_on_sofa(show_number, sofa), [lying(:half, at)])
      for _ in 0..120 { step_smoothly(edit evening, 0.0) }
    }
  }
}

// A knock from a coin at top speed sends a flat one off at 119, which is a unit in a tick.
test "a coin that's knocked at someone who's just sitting down doesn't jump out of their far side" {
  var evening = one_coin_evening(0, :dime)
  for _ in 0..2 { evening.step(0.0) }

  knocked = FlatCoin { coin: :half, at: point(279.05, 10.0), velocity: point(119.0, 0.0) }
  evening = with_flat_coins(evening, [knocked])
  step_smoothly(edit evening, 0.0)
  expect evening.flat_coins[0].at.x.is_near(278.9, 1e-9)
  expect evening.flat_coins[0].velocity == point(0.0, 0.0)
}

fn resting_place(show_number: Size, pointer: Point) -> Text {
  var evening = waited(one_coin_evening(show_number, :quarter), 1)
  _ = roll_smoothly(edit evening, pointer)
  "{evening.flat_coins[0].at.x.to_fixed(6)}, {evening.flat_coins[0].at.y.to_fixed(6)}"
}

// These rolls meet no sitter. They scrape the back, an arm, and the corner between the two.
test resting_place {
  0, point(160.0, -30.0) => "184.996410, 4.954076"
  0, point(340.0, 100.0) => "314.450451, 105.555311"
  2, point(-20.0, -20.0) => "5.359386, 4.904218"
}

// The coin stalls in front of Walt as he stretches. His eyes open, and his hand closes about when
// the coin falls flat, so one of these starts has the two happen in the same tick.
test "a hand that closes just as the coin falls flat is too late" {
  var start = waited(Evening(:monday), 7).sofa, endings = Set<(Bool, Fate?)>()
  for _ in 0..120 {
    start.shift(monday.lineup.shows[0])
    var sofa = copy start, fate: Fate? = none
    var roller = Roller(:dime, point(290.0, 80.0), pi / 2.0, speed: 5.0)
    while fate is none and not roller.is_flat() {
      sofa.shift(monday.lineup.shows[0])
      fate = roll(edit sofa, edit roller, 1.0)
    }

    endings.add((roller.is_flat(), fate))
  }

  expect endings.has((false, :grabbed(:walt))) and endings.has((true, none))
  expect not endings.has((true, :grabbed(:walt)))
}

fn ticks_until_over(edit evening: Evening) -> Int {
  var ticks = 0
  while evening.phase is not :over {
    evening.step(0.0)
    ticks += 1
  }

  ticks
}

test "the evening waits for a dollar that's sliding into a crack, and for a second more" {
  var evening = after_last_roll(5 * 120, [lying(:dollar, point(248.0, 56.0))])
  for _ in 0..288 { evening.step(0.0) }
  expect (evening.flat_coins[0].at - point(245.0, 56.6)).length() < 0.1

  for _ in 0..90 {
    expect evening.step(0.0).is_empty() and evening.phase is not :over
  }

  expect evening.step(0.0).map(outcome => outcome.fate) == [Fate.banked(:right)]
  expect ticks_until_over(edit evening) == 120
  expect evening.cents_banked() == 100 and evening.flat_coins.is_empty()
}

test "with no coin on the seat, the evening ends 2.4 seconds after the last roll" {
  var evening = after_last_roll(5 * 120, [])
  expect ticks_until_over(edit evening) == 288
}

// `slid` says whether a coin was sliding as each tick ended, from the one that ended the last roll.
// `due` is the tick that's 2.4 seconds after that one.
fn tick_to_end_on(slid: [Bool], due: Int) -> Int {
  if not slid[due] { return due }
  for last in due..720 {
    if not slid[last - 120..=last].has(true) { return last }
  }

  720
}

// Returns the tick that the evening ended on. The coins can be played on after that.
fn expect_timely_end(take evening: Evening) -> Int {
  due_at = evening.clock + 2.4
  var slid = List.filled(1, false), due: Int? = none, ended: Int? = none
  for ticks in 1..=720 {
    evening.step(0.0)
    slid.push(evening.flat_coins.any(flat => flat.velocity.length() > 0.0))
    if due is none and evening.clock >= due_at { due = ticks }
    if ended is none and evening.phase is :over { ended = ticks }
  }

  expect due is some(ticks) and ended == tick_to_end_on(slid, ticks)
  ended else panic("it was just expected to end")
}

// The coins lie in front of Walt and the cat, whose valleys come and go.
test "wherever coins lie, the evening ends when the sliding calls for it" (seed: u64) {
  set_time_limit(120s)
  var rng = random.new(seed)
  for _ in 0..5 {
    flat_coins = List.filled_by(rng.below(4), _ => {
      lying(:half, point(170.0 + 140.0 * rng.float(), 45.0 + 50.0 * rng.float()))
    })

    _ = expect_timely_end(after_last_roll(120 + rng.below(1500), flat_coins))
  }
}

fn ticks_to_end_with_coin(ticks_in: Int, at: Point) -> Int {
  expect_timely_end(after_last_roll(ticks_in, [lying(:half, at)]))
}

test ticks_to_end_with_coin {
  360, point(190.0, 70.0) => 288  // It stops just before 2.4 seconds.
  480, point(200.0, 60.0) => 288  // It would start just after.
  600, point(210.0, 60.0) => 720  // It would keep the evening past 6 seconds.
  240, point(200.0, 80.0) => 720  // It stops, and starts again within the second.
}

test "the middle crack is open for the first 17 ticks of the quiz at most" {
  var evening = waited(Evening(:monday), 2)
  evening.launch()
  while evening.show_number == 0 { evening.step(1.0) }

  // The quiz's first tick is the one that brought it on.
  for ticks in 1..=600 {
    expect evening.sofa.seat.cracks[Int(Seam.middle)].is_open() == (ticks <= 17)
    evening.step(0.0)
  }
}

// Plays a Monday with the pointer wandering, and says where and when each coin ended up.
fn wandering_monday(seed: u64) -> Text {
  var rng = random.new(seed), evening = Evening(:monday), pointer = point(160.0, 68.0), trail = 0.0
  while evening.phase is not :over {
    if rng.below(200) == 0 { evening.choose(rng.below(3)) }
    if rng.below(200) == 0 { evening.launch() }
    if rng.below(240) == 0 { pointer = point(320.0 * rng.float(), 110.0 * rng.float()) }
    evening.step(evening.roller().map(roller => roller.lean_toward(pointer)) else 0.0)
    for (_, at) in places(evening) { trail += (at.x + 3.0 * at.y) * tick }
  }

  "{evening.cents_banked()} cents in {evening.clock.to_fixed(2)} s, by {trail.to_fixed(4)}"
}

// These were recorded before there was a week.
test wandering_monday {
  1 => "10 cents in 96.53 s, by 116975.4126"
  2 => "0 cents in 95.43 s, by 153088.0440"
  3 => "10 cents in 116.20 s, by 175845.6285"
  4 => "0 cents in 124.62 s, by 121320.4512"
  5 => "1 cents in 93.14 s, by 147399.0356"
  6 => "0 cents in 105.98 s, by 162372.2339"
}

fn walt_in(evening: Evening) -> Sitter { evening.sofa.sitters[Int(Character.walt)] }

test "Friday warns of Walt's move for a second, and he then eases aside a coin that's there" {
  at = point(200.0 + acrosses[each(0..5)], forwards[each(0..5)])
  var evening = with_flat_coins(one_coin_evening(0, :dime, day: :friday), [lying(:half, at)])
  for ticks in 1..=720 {
    step_smoothly(edit evening, 0.0)
    expect (evening.coming_move() == Move { who: :walt, from: 1, to: 2 }) == (480 <= ticks < 600)
    if 70 <= ticks < 600 {
      expect walt_in(evening).is_seated() and walt_in(evening).cushion == 1
    }

    if ticks == 600 {
      expect not walt_in(evening).is_seated() and evening.flat_coins[0].at == at
    }
  }

  expect walt_in(evening).is_seated() and walt_in(evening).cushion == 2
  expect places(evening)[0].1 != at
}

// This watches the sitters themselves, while the rolls and the shows end at any moment.
test "each move in a show has had a second's warning, and each warning comes true" (seed: u64) {
  set_time_limit(120s)
  var rng = random.new(seed), evening = Evening(Day.all[4 + rng.below(3)])
  var warned = 0, ticks_in_show = 0, promised: Move? = none, moves = 0
  while evening.phase is not :over {
    if rng.below(400) == 0 { evening.launch() }
    before = copy evening
    evening.step(evening.roller().map(roller => roller.lean_toward(point(160.0, 60.0))) else 0.0)
    ticks_in_show = if evening.show_number == before.show_number { ticks_in_show + 1 } else { 0 }
    if ticks_in_show == 0 { expect promised is none and evening.coming_move() is none }

    for index, sitter in evening.sofa.sitters {
      if ticks_in_show > 1 and before.sofa.sitters[index].is_seated() and not sitter.is_seated() {
        expect warned == 120 and promised?.who == sitter.who and promised?.from == sitter.cushion
      }

      if promised is some(move) and move.who == sitter.who and move.to == sitter.cushion {
        promised = none
        moves += 1
      }
    }

    warned = if evening.coming_move() is none { 0 } else { warned + 1 }
    if warned == 1 { promised = evening.coming_move() }
  }

  expect promised is none and moves > 0
}

// Nothing tells the two apart, but that the first has used its chance.
fn is_back_at(evening: Evening, before: Evening) -> Bool {
  evening == Evening { ..before, before_roll: none, taken_back_in: before.show_number }
}

test "a lost roll can be taken back at once or in the next show, but only one in an evening" {
  var evening = waited(Evening(Day.all[each(0..7)]), 1)
  evening.choose(2)
  before = copy evening
  _ = roll_smoothly(edit evening, the_rug)
  evening = waited(evening, each(0, 13))
  expect evening.offers_take_back()
  evening.take_back()
  expect is_back_at(evening, before)

  while evening.phase is not :over {
    _ = roll_smoothly(edit evening, the_rug)
    lost = copy evening
    evening.take_back()
    expect evening == lost and not evening.offers_take_back()
    play_on_to_next_show(edit evening)
  }

  expect evening.outcomes.size == evening.day.lineup().purse.size
}

test "a coin that comes to rest brings no offer, even when it then slides into a pocket" {
  var evening = Evening(:monday)
  evening.choose(1)
  _ = roll_smoothly(edit evening, point(220.0, 30.0))
  expect evening.flat_coins.size == 1 and not evening.offers_take_back()
  evening = waited(evening, 2)
  expect evening.outcomes[0].fate == :pocketed(:walt) and not evening.offers_take_back()
}

test "the last roll can be taken back until the evening ends, which it then doesn't" {
  var evening = waited(one_coin_evening(8, :nickel), 1)
  _ = roll_smoothly(edit evening, the_rug)
  var left_alone = copy evening
  expect ticks_until_over(edit left_alone) == 288
  ended = copy left_alone
  left_alone.take_back()
  expect left_alone == ended and not ended.offers_take_back()

  evening = waited(evening, 2)
  evening.take_back()
  evening = waited(evening, 60)
  expect evening.phase == :choosing(0) and evening.purse == [:nickel]

  // The two seconds that were waited before don't come off the next wait.
  _ = roll_smoothly(edit evening, the_rug)
  expect evening.ticks_since_last_roll == 0
  _ = expect_timely_end(evening)
}

test "taking back a roll on Friday puts Walt on the second cushion, a second before his warning" {
  var evening = waited(Evening(:friday), 3)
  _ = roll_smoothly(edit evening, point(250.0, 125.0))
  expect walt_in(evening).cushion == 2 and evening.offers_take_back()
  evening.take_back()
  expect walt_in(evening).is_seated() and walt_in(evening).cushion == 1
  for ticks in 1..=120 {
    evening.step(0.0)
    expect (evening.coming_move() is not none) == (ticks == 120)
  }
}

// The cartoons, with two half dollars sliding. One is about to be banked, and the other to drop.
fn with_two_sliding(is_first_banked: Bool) -> Evening {
  to_crack = FlatCoin { coin: :half, at: point(140.0, 76.0), velocity: point(50.0, 0.0) }
  to_rug = FlatCoin { coin: :half, at: point(200.0, 110.0), velocity: point(0.0, 40.0) }
  pair = if is_first_banked { [to_crack, to_rug] } else { [to_rug, to_crack] }
  with_flat_coins(waited(one_coin_evening(2, :dime), 1), [
    pair[0],
    FlatCoin { ..pair[1], rolled_in: 1 },
  ])
}

test "a coin that was banked meanwhile stays banked, and its twin comes back from the rug" {
  is_first_banked = each(true, false)
  var evening = with_two_sliding(is_first_banked)
  twin = copy evening.flat_coins[Int(is_first_banked)]
  _ = roll_smoothly(edit evening, the_rug)
  expect evening.flat_coins.is_empty() and evening.cents_banked() == 50
  evening.take_back()
  expect evening.flat_coins == [twin] and evening.purse == [:dime]
  expect evening.outcomes.map(outcome => outcome.fate) == [Fate.banked(:middle)]
  expect waited(evening, 10).cents_banked() == 50
}
