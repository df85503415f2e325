// One game: a purse of coins, which are rolled one to a show.
import math { pi }
import ./coin { Coin, total_cents }
import ./fate { Fate, Outcome, fall, is_fair, may_stay }
import ./flat_coin { FlatCoin }
import ./plane { point, tick }
import ./roller { Roller, turned_lawfully }
import ./seat { seat_width }
import ./shows { Show, shows }
import ./sofa { Sofa, may_grab }
import ./turning { Lean }
import ./yardstick { has_room }

pub const full_purse: List<Coin> = [
  :nickel, :dime, :quarter, :penny, :half, :dime, :quarter, :dollar, :nickel,
]

// The player chooses among this many coins from the top of the purse.
const handful = 3
const interval_seconds = 2.4

// Between a roll and the next show there's an interval. Its fate is none if the coin came to rest.
pub type Phase =
  | choosing(choice: Size)
  | rolling(Roller)
  | interval(coin: Coin, fate: Fate?, until: F64)
  | over

pub type Evening {
  pub readonly sofa: Sofa = Sofa(),
  pub readonly show_number: Size = 0,
  pub readonly phase: Phase = :choosing(0),
  pub readonly purse: List<Coin> = full_purse,
  pub readonly flat_coins: List<FlatCoin> = [],
  pub readonly outcomes: List<Outcome> = [],
  pub readonly clock: F64 = 0.0,
  // The coins that the evening began with.
  stake: List<Coin> = full_purse,
}
  // No coin appears, vanishes or turns into another, so none can be banked twice.
  claim every kind: Coin {
    @stake.count(coin => coin == kind)
      == @purse.count(coin => coin == kind)
        + Int(@phase is :rolling(roller) and roller.coin == kind)
        + @flat_coins.count(flat => flat.coin == kind)
        + @outcomes.count(outcome => outcome.coin == kind)
  }

  claim total_cents(@stake)
    == total_cents(@purse)
      + cents_rolling(@phase)
      + @flat_coins.sum(flat => flat.coin.cents)
      + @outcomes.sum(outcome => outcome.coin.cents)

  claim every method { @stake == old @stake }

fn cents_rolling(phase: Phase) -> Int {
  if phase is :rolling(roller) { roller.coin.cents } else { 0 }
}

pub fn Evening.new() -> Evening {
  claim result.stake == full_purse and result.purse == full_purse and result.outcomes.is_empty()

  Evening {}
}

pub fn Evening.show(self) -> read Show { shows[@show_number] }

pub fn Evening.choices(self) -> [Coin] { @purse[..min(handful, @purse.size)] }

pub fn Evening.cents_staked(self) -> Int { total_cents(@stake) }

pub fn Evening.cents_banked(self) -> Int { @outcomes.sum(outcome => outcome.cents_banked()) }

pub fn Evening.roller(self) -> Roller? {
  if @phase is :rolling(roller) { roller } else { none }
}

// The coin that's rolling, or else the chosen one as it stands on its mark.
pub fn Evening.upright_coin(self) -> Roller? {
  :choosing(choice) = @phase else return @roller()
  on_mark(@purse[choice], @show())
}

fn on_mark(coin: Coin, show: Show) -> Roller {
  match show.from {
    :left => Roller(coin, point(9.0, 98.0), 0.0)
    :right => Roller(coin, point(seat_width - 9.0, 98.0), pi)
  }
}

pub fn Evening.choose(edit self, choice: Size) {
  if @phase is :choosing(_) and choice < @choices().size { @phase = :choosing(choice) }
}

pub fn Evening.launch(edit self) {
  :choosing(choice) = @phase else return
  @phase = :rolling(on_mark(@purse[choice], @show()))
  _ = @purse.remove(choice)
}

// Plays one tick, with the lean that the player asks for.
pub fn Evening.step(edit self, steer: Lean) {
  claim if @phase is :rolling(after) {
    old @phase is :rolling(before) and turned_lawfully(before, after)
  }

  claim every sitter in @sofa.sitters {
    if sitter.hand is :noticing(_) | :grabbing(_, _) and @phase is :rolling(roller) {
      may_grab(sitter, roller)
    }
  }

  claim grew_fairly(old @outcomes, @outcomes, @sofa)

  // A coin that should fall does.
  claim if @phase is :rolling(roller) { may_roll_on(roller, @sofa) }
  claim every flat in @flat_coins { may_lie(flat, @sofa) }

  claim if @phase is :rolling(roller) { has_room(@sofa.sitters, roller.at, roller.coin.radius) }
  claim every flat in @flat_coins { has_room(@sofa.sitters, flat.at, flat.coin.radius) }

  @clock += tick
  @sofa.shift(shows[@show_number])
  if @phase is :rolling(_) {
    @roll(steer)
  } else {
    _ = @sofa.watch(none)
    if @phase is :interval(_, _, until) and @clock >= until { @next_show() }
  }

  @slide_flat_coins()
}

// What has happened stays as it was, and whatever is new is fair.
spec fn grew_fairly(before: [Outcome], after: [Outcome], sofa: Sofa) -> Bool {
  before.size <= after.size and every index in 0..after.size {
    if index < before.size {
      identical(after[index], before[index])
    } else {
      is_fair(after[index].fate, after[index].at, sofa.seat, sofa.sitters)
    }
  }
}

spec fn may_roll_on(roller: Roller, sofa: Sofa) -> Bool {
  across = roller.heading.cos() * roller.speed
  may_stay(roller.coin, roller.at, across, sofa.seat, sofa.sitters)
}

spec fn may_lie(flat: FlatCoin, sofa: Sofa) -> Bool {
  may_stay(flat.coin, flat.at, 0.0, sofa.seat, sofa.sitters)
}

fn Evening.roll(edit self, steer: Lean) {
  claim grew_fairly(old @outcomes, @outcomes, @sofa)
  claim if @phase is :rolling(roller) { has_room(@sofa.sitters, roller.at, roller.coin.radius) }
  claim if @phase is :rolling(roller) { may_roll_on(roller, @sofa) }

  var roller = @roller() else return
  @sofa.carry(edit roller, steer)
  var fate = fall(roller.coin, roller.at, roller.velocity(), @sofa.seat, @sofa.sitters)
  if @sofa.watch(if fate is none { roller } else { none }) is some(who) { fate = :grabbed(who) }

  if fate is some(end) {
    @outcomes.push(Outcome { coin: roller.coin, fate: end, at: roller.at, clock: @clock })
  } else if roller.is_flat() {
    @flat_coins.push(FlatCoin { coin: roller.coin, at: roller.at })
  } else {
    @phase = :rolling(roller)
    return
  }

  @phase = :interval(roller.coin, fate, @clock + interval_seconds)
}

fn Evening.slide_flat_coins(edit self) {
  claim grew_fairly(old @outcomes, @outcomes, @sofa)
  claim every flat in @flat_coins { has_room(@sofa.sitters, flat.at, flat.coin.radius) }
  claim every flat in @flat_coins { may_lie(flat, @sofa) }

  for index in reverse 0..@flat_coins.size {
    invariant grew_fairly(old @outcomes, @outcomes, @sofa)
    invariant every flat in @flat_coins[index..] {
      has_room(@sofa.sitters, flat.at, flat.coin.radius)
    }

    invariant every flat in @flat_coins[index..] { may_lie(flat, @sofa) }

    var flat = @flat_coins[index]
    if @phase is :rolling(roller) { flat.meet(roller) }
    flat.slide(@sofa)

    // A flat coin can't carry over a crack as a rolling one does, so its speed doesn't count.
    if fall(flat.coin, flat.at, point(0.0, 0.0), @sofa.seat, @sofa.sitters) is some(fate) {
      @outcomes.push(Outcome { coin: flat.coin, fate, at: flat.at, clock: @clock })
      _ = @flat_coins.remove(index)
    } else {
      @flat_coins[index] = flat
    }
  }
}

fn Evening.next_show(edit self) {
  proved require @phase is not :rolling(_)

  if @purse.is_empty() {
    @phase = :over
  } else {
    @show_number += 1
    @phase = :choosing(0)
  }
}
