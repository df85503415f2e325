// The days of the week, and what's on in each one's evening.
import ./coin { Coin, total_cents }
import ./shows { Show }
import ./week/monday

pub table Day | title: Str {
  monday      | "Monday"
}

// `goals` has the cents that earn one star, and two. The purse has a coin for each show.
pub data Lineup { theme: Text, purse: List<Coin>, goals: (Int, Int), shows: List<Show> }

pub fn Day.lineup(self) -> read Lineup {
  match self {
    :monday => monday.lineup
  }
}

pub fn Day.cents_in_purse(self) -> Int { total_cents(@lineup().purse) }
