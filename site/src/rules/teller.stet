// The one way from an evening to the sofa's savings.
import ./evening { Evening }
import ./fate { Outcome }
import ./turning { Lean }

pub port Savings {
  record(outcome: Outcome)
}

// Plays one tick, tells the savings how each coin ended in it, and returns those outcomes.
pub fn play_tick(edit evening: Evening, steer: Lean) -> List<Outcome> {
  claim identical(evening.outcomes, old evening.outcomes + result)

  // Each is told once, in order, and nothing else is.
  claim identical(Savings.record.calls.map(call => call.args.outcome), result)
  claim Evening.step.calls.size == 1

  outcomes = evening.step(steer)
  for outcome in outcomes { Savings.record(outcome) }
  outcomes
}
