import random
import ./day { Day }
import ./evening { after_last_roll }
import ./plane { point }
import ./rule_helpers { lying }

data NoSavings {}

NoSavings is Savings {
  fn record(self, _outcome: Outcome) {}
}

data NoScorebook {}

NoScorebook is Scorebook {
  fn record(self, _latest: DayResult) {}
}

with Savings = NoSavings {}
with Scorebook = NoScorebook {}

test "a dollar that slides in while the evening waits is its result, and earns a star" {
  var evening = after_last_roll(5 * 120, [lying(:dollar, point(248.0, 56.0))])
  expect evening.cents_banked() == 0
  for _ in 0..1200 {
    _ = play_tick(edit evening, 0.0)
    expect Scorebook.record.calls.size == Int(evening.phase is :over)
  }

  latest = Scorebook.record.calls[0].args.latest
  expect latest.day == :monday and latest.cents == 100 and latest.day.stars_for(latest.cents) == 1
}

test "a coin that's still sliding when the evening ends goes no further" {
  var evening = after_last_roll(600, [lying(:half, point(210.0, 60.0))])
  while evening.phase is not :over { _ = play_tick(edit evening, 0.0) }
  at_end = copy evening
  _ = play_tick(edit evening, 0.0)
  expect evening == at_end
}

fn cents_told() -> Int {
  Savings.record.calls.sum(call => call.args.outcome.cents_banked())
}

// Leaves coins beside the cracks, and then aims others at them and on toward the rug. Returns
// whether a coin was banked between a roll and its being taken back.
fn play_with_second_thoughts(day: Day, seed: u64) -> Bool {
  var rng = random.new(seed), evening = Evening(day), pointer = point(0.0, 0.0)
  var before = copy evening, is_lost = false, is_used = false, was_banked_meanwhile = false
  while evening.phase is not :over {
    expect evening.offers_take_back() == (is_lost and not is_used)
    if rng.below(200) == 0 { evening.choose(rng.below(3)) }
    if evening.phase is :choosing(_) and rng.below(200) == 0 {
      before = copy evening
      is_lost = false
      pointer = evening.flat_coins.last()?.at else point(evening.show().seam.x, 110.0 * rng.float())
      evening.launch()
    }

    if evening.roller() is some(roller) and not evening.flat_coins.is_empty() {
      if (roller.at - pointer).length() < 10.0 { pointer = point(roller.at.x, 400.0) }
    }

    was_rolling = evening.roller() is not none
    ended =
      play_tick(edit evening, evening.roller().map(roller => roller.lean_toward(pointer)) else 0.0)
    if was_rolling and ended.any(outcome => outcome.rolled_in == evening.show_number) {
      is_lost = ended[0].fate is not :banked(_)
    }

    // The player is far likelier to try once there's a deposit at stake.
    has_banked_since = evening.cents_banked() > before.cents_banked()
    if rng.below(if has_banked_since { 20 } else { 3000 }) > 0 { continue }
    tried = copy evening
    evening.take_back()
    if not is_lost or is_used or tried.phase is :over {
      expect evening == tried
      continue
    }

    is_used = true
    was_banked_meanwhile = has_banked_since
    banked =
      tried.outcomes.filter(outcome => outcome.fate is :banked(_)).map(outcome => outcome.rolled_in)
    expect evening.flat_coins == before.flat_coins.filter(flat => not banked.has(flat.rolled_in))
    expect evening.sofa == before.sofa and evening.clock == before.clock
    expect evening.phase == before.phase and evening.purse == before.purse
    expect evening.cents_banked() == tried.cents_banked()
  }

  expect evening.outcomes.size + evening.flat_coins.size == day.lineup().purse.size
  was_banked_meanwhile
}

test "whenever a roll is taken back, the result is what the savings were told" (
  day: Day,
  seed: u64,
) {
  set_time_limit(120s)
  _ = play_with_second_thoughts(day, seed)
  expect Scorebook.record.calls.map(call => call.args.latest.cents) == [cents_told()]
}

// Few seeds have that happen, and these were found by a search.
test "a coin that's banked before a roll is taken back is deposited once, and is in the result" {
  expect play_with_second_thoughts(:monday, each(35, 36, 44, 74))
  expect Scorebook.record.calls.map(call => call.args.latest.cents) == [cents_told()]
}
