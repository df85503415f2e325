// One game: a purse of coins, which are rolled one to a show.
import math { pi }
import ./coin { Coin, total_cents }
import ./day { Day }
import ./ending_wait { EndingWait }
import ./fate { Outcome, is_fair }
import ./flat_coin { FlatCoin, lay_near, slide_all }
import ./move { Move }
import ./phase { Phase, phase_after }
import ./plane { Point, point, tick }
import ./roll { is_left_alone, may_roll_on, roll }
import ./roller { Roller, turned_lawfully }
import ./seat { seat_width }
import ./shows { Show }
import ./sitter
import ./sofa { Sofa, may_grab, traveled_or_was_held, was_reaching }
import ./turning { Lean }
import ./yardstick { distance, is_on_seat }

// The player chooses among this many coins from the top of the purse.
const handful = 3

pub type Evening {
  pub readonly day: Day,
  pub readonly sofa: Sofa = Sofa(),
  pub readonly show_number: Size = 0,
  pub readonly phase: Phase = :choosing(0),
  pub readonly purse: List<Coin>,
  pub readonly flat_coins: List<FlatCoin> = [],
  pub readonly outcomes: List<Outcome> = [],
  pub readonly clock: F64 = 0.0,
  // The coins that the evening began with.
  stake: List<Coin>,
  // How long this show's mover has had.
  move_ticks: Size = 0,
  ending_wait: EndingWait = EndingWait(),
  // The evening just before the latest roll, for as long as that roll might be taken back.
  before_roll: Frozen<Evening>? = none,
  // The number of the show whose roll was taken back.
  taken_back_in: Size? = none,
}
  // No coin appears, vanishes or turns into another, so none can be banked twice.
  claim every kind: Coin {
    @stake.count(coin => coin == kind)
      == @purse.count(coin => coin == kind)
        + Int(@phase is :rolling(roller) and roller.coin == kind)
        + @flat_coins.count(flat => flat.coin == kind)
        + @outcomes.count(outcome => outcome.coin == kind)
  }

  claim total_cents(@stake)
    == total_cents(@purse)
      + cents_rolling(@phase)
      + @flat_coins.sum(flat => flat.coin.cents)
      + @outcomes.sum(outcome => outcome.coin.cents)

  claim every method { @stake == old @stake and @day == old @day }

  // Only a tick adds an outcome, and it hands back each one that it adds. The two private parts of
  // a tick are excepted with it, but any other method that called one would still be held to this.
  claim every method except [step, play_with_roll, play_without_roll, take_back] {
    identical(@outcomes, old @outcomes)
  }

  // Whatever is taken back, a coin that has been banked stays banked, and only a tick banks one.
  claim every method except [step, play_with_roll, play_without_roll] {
    banked(@outcomes) == banked(old @outcomes)
  }

  // At most one roll is taken back: that's never forgotten, and leaves nothing to return to.
  claim every method {
    old @taken_back_in is none or @taken_back_in == old @taken_back_in
  }
  claim every method except [take_back] { @taken_back_in == old @taken_back_in }
  claim if @taken_back_in is not none { @before_roll is none }

  // What there is to return to is this same evening, as the latest roll found it.
  claim every method except [launch] {
    @before_roll is none or identical(@before_roll, old @before_roll)
  }
  claim if @before_roll is some(before) {
    before.day == @day
      and before.stake == @stake
      and before.phase is :choosing(_)
      and before.before_roll is none
      and before.taken_back_in is none
      and before.outcomes.size <= @outcomes.size
      and identical(before.outcomes, @outcomes[..before.outcomes.size])
  }

  // Once the last roll is over, the evening ends within 6 seconds, unless that roll is taken back.
  claim if @phase is not :over { 0 <= @ending_wait.ticks < 6 * 120 }
  claim if not @purse.is_empty() or @phase is :rolling(_) { @ending_wait.ticks == 0 }
  claim every method except [step, wait_for_ending, take_back] {
    @ending_wait.ticks == old @ending_wait.ticks
  }

  // What an interval reports is so, for as long as it's reported.
  claim if @phase is :interval(coin, none, _) { @flat_coins.count(flat => flat.coin == coin) > 0 }
  claim if @phase is :interval(coin, some(fate), _) {
    any outcome in @outcomes { outcome.coin == coin and outcome.fate == fate }
  }

  // Every coin that's in play is on the seat, and isn't inside anything.
  claim if @phase is :rolling(roller) { is_on_seat(@sofa.sitters, roller.at, roller.coin.radius) }
  claim every flat in @flat_coins { is_on_seat(@sofa.sitters, flat.at, flat.coin.radius) }

spec fn banked(outcomes: [Outcome]) -> [Coin] {
  outcomes.filter(outcome => outcome.fate is :banked(_)).map(outcome => outcome.coin)
}

fn cents_rolling(phase: Phase) -> Int {
  if phase is :rolling(roller) { roller.coin.cents } else { 0 }
}

pub fn Evening.new(day: Day) -> Evening {
  claim result.day == day and result.outcomes.is_empty()
  claim result.stake == day.lineup().purse and result.purse == day.lineup().purse

  var evening = Evening { day, purse: day.lineup().purse, stake: day.lineup().purse }
  evening.put_on(0)
  evening
}

// This borrows the whole evening. So a tick, which edits the sofa while it reads the show, asks the
// day instead, or the show would be copied every time.
pub fn Evening.show(self) -> read Show { @day.show(@show_number) }

// The move that someone will begin within a second.
pub fn Evening.coming_move(self) -> Move? { (try @show().move).coming_at(@move_ticks) }

pub fn Evening.choices(self) -> [Coin] { @purse[..min(handful, @purse.size)] }

// Whether a coin has been rolled, and the evening has yet to end.
pub fn Evening.is_under_way(self) -> Bool { @purse.size < @stake.size and @phase is not :over }

pub fn Evening.cents_staked(self) -> Int { total_cents(@stake) }

pub fn Evening.cents_banked(self) -> Int {
  claim result
    == @outcomes.filter(outcome => outcome.fate is :banked(_)).sum(outcome => outcome.coin.cents)

  @outcomes.sum(outcome => outcome.cents_banked())
}

pub fn Evening.roller(self) -> Roller? { @phase.roller() }

// The coin that's rolling, or else the chosen one as it stands on its mark.
pub fn Evening.upright_coin(self) -> Roller? {
  :choosing(choice) = @phase else return @roller()
  on_mark(@purse[choice], @show())
}

fn on_mark(coin: Coin, show: Show) -> Roller {
  match show.from {
    :left => Roller(coin, point(9.0, 98.0), 0.0)
    :right => Roller(coin, point(seat_width - 9.0, 98.0), pi)
  }
}

pub fn Evening.choose(edit self, choice: Size) {
  if @phase is :choosing(_) and choice < @choices().size { @phase = :choosing(choice) }
}

pub fn Evening.launch(edit self) {
  claim if old @phase is :choosing(_) and @taken_back_in is none {
    @before_roll is some(before)
      and identical(before.value, Evening { ..old self, before_roll: none })
  }

  claim if old @phase is not :choosing(_) { identical(self, old self) }

  :choosing(choice) = @phase else return
  if @taken_back_in is none {
    @before_roll = Frozen.of(Evening { ..self, before_roll: none })
  }

  @phase = :rolling(on_mark(@purse[choice], @show()))
  _ = @purse.remove(choice)
}

pub fn Evening.offers_take_back(self) -> Bool {
  @before_roll is not none and @phase is :interval(_, _, _) | :choosing(_)
}

// Whether a roll has been taken back, and no coin has been rolled since.
pub fn Evening.has_just_taken_back(self) -> Bool {
  @taken_back_in == @show_number and @phase is :choosing(_)
}

// Returns to just before the roll that lost its coin, if that's on offer.
pub fn Evening.take_back(edit self) {
  spec was_offered = old @before_roll is not none and old @phase is not :rolling(_) | :over
  claim if was_offered { @taken_back_in is not none } else { identical(self, old self) }
  claim @cents_banked() == (old self).cents_banked()

  // All is as it was, but for any coins that have been banked since.
  claim if was_offered and old @before_roll is some(before) {
    identical(before.value, Evening {
      ..self,
      flat_coins: before.flat_coins,
      outcomes: before.outcomes,
      taken_back_in: none,
    })
      and if banked(@outcomes).size == banked(before.outcomes).size {
        identical(@flat_coins, before.flat_coins) and identical(@outcomes, before.outcomes)
      }
  }

  if not @offers_take_back() { return }
  before = @before_roll else panic("an offer has an evening to return to")
  var restored = copy before.value

  // A coin that has been banked since is in the savings. Back on the seat, it could count twice.
  for done, outcome in @outcomes[before.outcomes.size..] {
    invariant banked(restored.outcomes) == banked(@outcomes[..before.outcomes.size + done])

    if outcome.fate is not :banked(_) { continue }
    index = restored.flat_coins.find_where(
      flat => flat.coin == outcome.coin and flat.rolled_in == outcome.rolled_in
    ) else panic("only a coin that lay on the seat can have been banked")
    _ = restored.flat_coins.remove(index)

    // It fell just as long ago as it did before the clock went back.
    restored.outcomes.push(Outcome { ..outcome, clock: before.clock - (@clock - outcome.clock) })
  }

  restored.taken_back_in = restored.show_number
  self = restored
}

// Plays one tick, with the lean that the player asks for, and returns the outcomes that it added.
pub fn Evening.step(edit self, steer: Lean) -> ignorable List<Outcome> {
  claim identical(@outcomes, old @outcomes + result)
  claim if @phase is :rolling(after) {
    old @phase is :rolling(before)
      and after.coin == before.coin
      and turned_lawfully(before, after)
      and traveled_or_was_held(before, after, @sofa.sitters)
      and distance(before.at, after.at) <= 2.0
  }

  claim every sitter in @sofa.sitters {
    if sitter.hand is :noticing(_) | :grabbing(_, _) {
      old @phase is :rolling(_) and if @phase is :rolling(roller) { may_grab(sitter, roller) }
    }
  }

  claim if @phase is :interval(_, none, _) { is_left_alone(@sofa.sitters) }
  claim every outcome in result { is_fair(outcome.fate, outcome.at, @sofa.seat, @sofa.sitters) }
  claim every outcome in result {
    if outcome.fate is :grabbed(who) {
      old @phase is :rolling(_) and was_reaching(old @sofa.sitters, who)
    }
  }

  // No coin jumps, even as it comes to rest or leaves the seat.
  claim every flat in @flat_coins { was_near(old self, flat.coin, flat.at) }
  claim every outcome in result { was_near(old self, outcome.coin, outcome.at) }

  // A coin that should fall does.
  claim if @phase is :rolling(roller) { may_roll_on(roller, @sofa) }
  claim every flat in @flat_coins { flat.may_lie_on(@sofa) }

  // The evening never ends on a sliding coin, until it has had its 6 seconds.
  spec was_closing = old @purse.is_empty() and old @phase is :interval(_, _, _)
  claim @ending_wait.ticks == old @ending_wait.ticks + Int(was_closing)
  claim if @purse.is_empty() and @phase is :choosing(_) { old @phase is :choosing(_) }
  claim if @phase is :over and old @phase is not :over {
    @ending_wait.ticks == 6 * 120
      or every flat in @flat_coins { flat.velocity.x == 0.0 and flat.velocity.y == 0.0 }
  }

  // An offer stands until the evening ends.
  claim if (old self).offers_take_back() { @offers_take_back() == (@phase is not :over) }

  // An interval between shows waits for nothing.
  claim if old @phase is :interval(_, _, until) and not @purse.is_empty() {
    (@phase is :choosing(_)) == (@clock >= until)
  }

  @run_clocks()
  if @phase is :rolling(_) { return @play_with_roll(steer) }

  fallen = @play_without_roll()
  :interval(_, _, until) = @phase else return fallen
  if @purse.is_empty() {
    @wait_for_ending(is_interval_up: @clock >= until)
  } else if @clock >= until {
    @begin_next_show()
  }

  fallen
}

spec fn was_near(evening: Evening, coin: Coin, at: Point) -> Bool {
  lay_near(evening.flat_coins, coin, at)
    or (evening.phase is :rolling(roller)
      and roller.coin == coin
      and distance(roller.at, at) <= 2.0)
}

fn Evening.run_clocks(edit self) {
  @clock += tick

  // No warning begins in an interval, since the next show might come before the move did.
  if @phase is not :interval(_, _, _) or @coming_move() is not none { @move_ticks += 1 }
}

// Moves the sitters, then the rolling coin, and then the flat ones.
fn Evening.play_with_roll(edit self, steer: Lean) -> List<Outcome> {
  proved require @phase is :rolling(_)
  claim identical(@outcomes, old @outcomes + result)
  claim every flat in @flat_coins { was_near(old self, flat.coin, flat.at) }

  var roller = @roller() else panic("a coin is rolling")
  @sofa.shift(@day.show(@show_number), @move_ticks)
  fate = roll(edit @sofa, edit roller, steer)
  @phase = phase_after(roller, fate, @clock)

  var outcomes = List<Outcome>()
  (coin, at, rolled_in) = (roller.coin, roller.at, @show_number)
  if fate is some(end) {
    outcomes.push(Outcome { coin, fate: end, at, clock: @clock, rolled_in })
  }

  // A coin that has just come to rest has had its move, so it joins the others after their slide.
  outcomes.append(slide_all(edit @flat_coins, @sofa, @phase.roller(), @clock))
  if fate is none and roller.is_flat() { @flat_coins.push(FlatCoin { coin, at, rolled_in }) }

  // Only a roll that loses its coin can be taken back.
  if @phase is :interval(_, none | some(:banked(_)), _) { @before_roll = none }

  @outcomes.extend(outcomes)
  @phase.report(outcomes)
  outcomes
}

// Moves the sitters, who have no coin to go for, and then the flat coins.
fn Evening.play_without_roll(edit self) -> List<Outcome> {
  proved require @phase is not :rolling(_)
  claim identical(@outcomes, old @outcomes + result)

  @sofa.shift(@day.show(@show_number), @move_ticks)
  _ = @sofa.watch(none)
  outcomes = slide_all(edit @flat_coins, @sofa, none, @clock)
  @outcomes.extend(outcomes)
  @phase.report(outcomes)
  outcomes
}

fn Evening.wait_for_ending(edit self, is_interval_up: Bool) {
  proved require @purse.is_empty() and @phase is :interval(_, _, _)

  @ending_wait.count_tick(is_interval_up, @flat_coins.any(flat => flat.is_sliding()))
  if @ending_wait.is_over(is_interval_up) { @phase = :over }
}

fn Evening.begin_next_show(edit self) {
  proved require @phase is :interval(_, _, _)

  @put_on(@show_number + 1)
  @phase = :choosing(0)
}

fn Evening.put_on(edit self, show_number: Size) {
  @show_number = show_number
  @move_ticks = 0
  @sofa.scatter(@day.show(show_number).crumbs)
}
