// The one way from an evening to the sofa's savings, and to the week's results.
import ./evening { Evening }
import ./fate { Outcome }
import ./progress { DayResult, result_of }
import ./turning { Lean }

pub port Savings {
  record(outcome: Outcome)
}

pub port Scorebook {
  record(latest: DayResult)
}

// Plays one tick, tells the savings how each coin ended in it, and returns those outcomes.
pub fn play_tick(edit evening: Evening, steer: Lean) -> List<Outcome> {
  claim identical(evening.outcomes, old evening.outcomes + result)

  // Each is told once, in order, and nothing else is.
  claim identical(Savings.record.calls.map(call => call.args.outcome), result)
  claim Evening.step.calls.size == Int(old evening.phase is not :over)

  // The tick that ends an evening records what it banked. No other does, and it banks no more.
  claim if old evening.phase is :over { identical(evening, old evening) }
  claim Scorebook.record.calls.size
    == Int(old evening.phase is not :over and evening.phase is :over)
  claim every call in Scorebook.record.calls {
    call.args.latest.day == evening.day and call.args.latest.cents == evening.cents_banked()
  }

  // A frame plays many ticks, and a coin may still be sliding after the last one that counts.
  if evening.phase is :over { return [] }

  outcomes = evening.step(steer)
  for outcome in outcomes { Savings.record(outcome) }
  if result_of(evening) is some(latest) { Scorebook.record(latest) }
  outcomes
}
