import ./evening { after_last_roll }
import ./flat_coin { FlatCoin }
import ./plane { point }

data NoSavings {}

NoSavings is Savings {
  fn record(self, _outcome: Outcome) {}
}

data NoScorebook {}

NoScorebook is Scorebook {
  fn record(self, _latest: DayResult) {}
}

with Savings = NoSavings {}
with Scorebook = NoScorebook {}

test "a dollar that slides in while the evening waits is its result, and earns a star" {
  var evening = after_last_roll(5 * 120, [FlatCoin { coin: :dollar, at: point(248.0, 56.0) }])
  expect evening.cents_banked() == 0
  for _ in 0..1200 {
    _ = play_tick(edit evening, 0.0)
    expect Scorebook.record.calls.size == Int(evening.phase is :over)
  }

  latest = Scorebook.record.calls[0].args.latest
  expect latest.day == :monday and latest.cents == 100 and latest.day.stars_for(latest.cents) == 1
}

test "a coin that's still sliding when the evening ends goes no further" {
  var evening = after_last_roll(600, [FlatCoin { coin: :half, at: point(210.0, 60.0) }])
  while evening.phase is not :over { _ = play_tick(edit evening, 0.0) }
  at_end = copy evening
  _ = play_tick(edit evening, 0.0)
  expect evening == at_end
}
