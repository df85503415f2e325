// The days of the week, and what's on in each one's evening.
import json { Json }
import ./coin { Coin, total_cents }
import ./shows { Show }
import ./week/friday
import ./week/monday
import ./week/saturday
import ./week/sunday
import ./week/thursday
import ./week/tuesday
import ./week/wednesday

pub table Day | title: Str {
  monday      | "Monday"
  tuesday     | "Tuesday"
  wednesday   | "Wednesday"
  thursday    | "Thursday"
  friday      | "Friday"
  saturday    | "Saturday"
  sunday      | "Sunday"
}

pub Day is Json

// `goals` has the cents that earn one star, and two. The purse has a coin for each show.
pub data Lineup { theme: Text, purse: List<Coin>, goals: (Int, Int), shows: List<Show> }

pub fn Day.lineup(self) -> read Lineup {
  match self {
    :monday => monday.lineup
    :tuesday => tuesday.lineup
    :wednesday => wednesday.lineup
    :thursday => thursday.lineup
    :friday => friday.lineup
    :saturday => saturday.lineup
    :sunday => sunday.lineup
  }
}

pub fn Day.show(self, number: Size) -> read Show { @lineup().shows[number] }

pub fn Day.cents_in_purse(self) -> Int { total_cents(@lineup().purse) }

// What it takes to earn one star, two and three.
pub fn Day.goals(self) -> [Int; 3] { [@lineup().goals.0, @lineup().goals.1, @cents_in_purse()] }

pub fn Day.stars_for(self, cents: Int) -> Int { @goals().count(goal => goal <= cents) }

// The amount for the next star, if there's one left to earn.
pub fn Day.goal_above(self, cents: Int) -> Int? { @goals().first_where(goal => goal > cents) }

pub fn Day.day_before(self) -> Day? { Day.all.get(Int(self) - 1) }

pub fn Day.day_after(self) -> Day? { Day.all.get(Int(self) + 1) }
