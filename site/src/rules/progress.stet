// The results of finished evenings, and the days that they open.
import json { Json }
import ./day { Day }
import ./evening { Evening }

// Other files can only get one from an evening that's over, or from its saved text.
pub type DayResult { pub readonly day: Day, pub readonly cents: Int }
pub DayResult is Json { is_saved = true }

pub fn result_of(evening: Evening) -> DayResult? {
  claim (result is not none) == (evening.phase is :over)
  claim if result is some(made) {
    made.day == evening.day and made.cents == evening.cents_banked()
  }

  if evening.phase is not :over { return none }
  DayResult { day: evening.day, cents: evening.cents_banked() }
}

// An amount that the day's purse couldn't have held makes no sense either.
pub fn read_result(text: Str) -> DayResult? {
  found = try json.try_decode<DayResult>(text)
  if 0 <= found.cents <= found.day.cents_in_purse() { found } else { none }
}

// Only the results are kept, so there's no stored best or lock that could drift.
pub data Progress { results: List<DayResult> }

pub fn Progress.best(self, day: Day) -> Int? {
  claim every past in @results {
    if past.day == day { result is some(most) and past.cents <= most }
  }

  claim if result is some(most) {
    any past in @results { past.day == day and past.cents == most }
  }

  var most: Int? = none
  for past in @results {
    if past.day == day { most = max(most else past.cents, past.cents) }
  }

  most
}

// Banking nothing is never a new best.
pub fn Progress.is_beaten_by(self, latest: DayResult) -> Bool {
  latest.cents > (@best(latest.day) else 0)
}

pub fn Progress.stars(self, day: Day) -> Int {
  claim (result > 0) == is_starred(@results, Int(day))

  if @best(day) is some(cents) { day.stars_for(cents) } else { 0 }
}

// Whether some playing of the day with this number, from 0 for Monday, met its first goal.
spec fn is_starred(results: [DayResult], number: Int) -> Bool {
  any past in results {
    Int(past.day) == number and past.cents >= past.day.lineup().goals.0
  }
}

spec fn may_play(results: [DayResult], day: Day) -> Bool {
  day == :monday or is_starred(results, Int(day)) or is_starred(results, Int(day) - 1)
}

pub fn Progress.is_open(self, day: Day) -> Bool {
  claim result == may_play(@results, day)

  before = day.day_before() else return true
  @stars(day) > 0 or @stars(before) > 0
}

// The only way that the page has to start an evening.
pub fn Progress.begin(self, day: Day) -> Evening? {
  claim (result is not none) == may_play(@results, day)
  claim if result is some(evening) { evening.day == day and evening.outcomes.is_empty() }

  if @is_open(day) { Evening(day) } else { none }
}

pub fn Progress.opening_day(self) -> Day {
  claim may_play(@results, result)
  claim result == :sunday or not is_starred(@results, Int(result))
  claim every day: Day {
    if Int(day) < Int(result) { is_starred(@results, Int(day)) }
  }

  Day.all.first_where(day => @stars(day) == 0) else :sunday
}

// No result can lower a best or lock a day, wherever it comes among the others.
pub proof fn nothing_earned_is_lost(before: Progress, after: Progress, day: Day) {
  require every past in before.results { after.results.has(past) }
  claim if before.best(day) is some(was) { after.best(day) is some(now) and was <= now }
  claim if before.is_open(day) { after.is_open(day) }
}
