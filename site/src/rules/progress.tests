fn after(played: [(Day, Int)]) -> Progress {
  Progress { results: played.map(((day, cents)) => DayResult { day, cents }) }
}

fn open_days(progress: Progress) -> List<Day> { Day.all.filter(day => progress.is_open(day)) }

fn monday_standing(cents: Int) -> (Int, Int?) {
  (Day.monday.stars_for(cents), Day.monday.goal_above(cents))
}

test monday_standing {
  0   => (0, some(75))
  74  => (0, some(75))
  75  => (1, some(150))
  149 => (1, some(150))
  150 => (2, some(231))
  230 => (2, some(231))
  231 => (3, none)
}

test "with no results, only Monday is open" {
  expect open_days(after([])) == [:monday] and after([]).opening_day() == :monday
  expect after([]).best(:monday) is none and after([]).begin(:tuesday) is none
}

test "a star opens the next day, and a near miss doesn't" {
  expect open_days(after([(:monday, 75)])) == [:monday, :tuesday]
  expect open_days(after([(:monday, 71), (:monday, 71)])) == [:monday]
}

test "a day with a star stays open when the one before has lost its result" {
  progress = after([(:wednesday, 45)])
  expect open_days(progress) == [:monday, :wednesday, :thursday]
  expect progress.opening_day() == :monday
}

test "the page opens on the first day without a star, or else Sunday" {
  starred = each(0..=7)
  progress = after(Day.all[..starred].map(day => (day, day.lineup().goals.0)))
  expect progress.opening_day() == Day.all[min(starred, 6)]
}

test "a best is the most of that day's results, and has to be beaten" {
  progress = after([(:monday, 75), (:tuesday, 16), (:monday, 150), (:monday, 5)])
  expect progress.best(:monday) == 150 and progress.best(:tuesday) == 16
  expect [149, 150, 151].map(cents => progress.is_beaten_by(DayResult { day: :monday, cents }))
    == [false, false, true]
  expect [0, 1].map(cents => progress.is_beaten_by(DayResult { day: :friday, cents }))
    == [false, true]
}

test "a result reads back from its text" (day: Day) {
  made = DayResult { day, cents: each(0, 1, day.cents_in_purse()) }
  expect read_result(json.encode(made)) == made
}

test "a text that makes no sense is no result" {
  text = each(
    "",
    "null",
    `{"day":"monday"}`,
    `{"day":"mon`,
    `{"day":"someday","cents":75}`,
    `{"day":"monday","cents":-1}`,
    `{"day":"monday","cents":232}`,
    `{"day":"monday","cents":7.5}`,
  )
  expect read_result(text) is none
}
