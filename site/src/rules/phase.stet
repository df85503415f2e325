// Where an evening has got to in a show.
import ./coin { Coin }
import ./fate { Fate, Outcome }
import ./roller { Roller }

const interval_seconds = 2.4

// Between a roll and the next show there's an interval. It reports on a coin, whose fate is none
// if it's at rest.
pub type Phase =
  | choosing(choice: Size)
  | rolling(Roller)
  | interval(coin: Coin, fate: Fate?, until: F64)
  | over

pub fn Phase.roller(self) -> Roller? {
  if self is :rolling(roller) { roller } else { none }
}

// The phase that follows a tick of a roll. `fate` is how the coin left the seat, if it did.
pub fn phase_after(roller: Roller, fate: Fate?, clock: F64) -> Phase {
  if fate is none and not roller.is_flat() { return :rolling(roller) }
  :interval(roller.coin, fate, clock + interval_seconds)
}

// While an interval reports a coin at rest, a coin can still fall, which is then the news.
pub fn Phase.report(edit self, outcomes: [Outcome]) {
  if self is :interval(_, none, until) and outcomes.last() is some(fallen) {
    self = :interval(fallen.coin, fallen.fate, until)
  }
}
