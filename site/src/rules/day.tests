import ./evening { Evening, one_coin_evening }
import ./fate { Fate }
import ./plane { Point, point }
import ./roller { Roller }
import ./rule_helpers { roll_along, waited }

test "a day has five to nine shows, and a coin for each" (day: Day) {
  expect 5 <= day.lineup().shows.size <= 9 and day.lineup().purse.size == day.lineup().shows.size
}

test "nobody shares a cushion, or has two" (day: Day) {
  for show in day.lineup().shows {
    expect Set.of(show.parts.map(own => own.cushion)).size == show.parts.size
    expect Set.of(show.parts.map(own => own.who)).size == show.parts.size
  }
}

fn fate_by(take evening: Evening, route: [Point]) -> Fate? {
  roll_along(edit evening, route)
  evening.outcomes.last()?.fate
}

// Runs along a lane, swings wide of the show's crack, and turns into it.
fn route_to_crack(show: Show, lane: F64, swing: F64) -> List<Point> {
  back = if show.from == :left { -1.0 } else { 1.0 }
  crack = point(show.seam.x, show.seam.y)
  [
    point(160.0 + back * 81.0, lane),
    point(crack.x + back * 60.0, lane),
    crack + point(back * 24.0, swing),
    crack - point(0.0, swing / 2.0),
  ]
}

fn can_be_banked(take start: Evening) -> Bool {
  for _ in 0..8 {
    start = waited(start, 1)
    for lane in [88.0, 78.0, 68.0, 58.0, 100.0] {
      for swing in [28.0, 14.0, -14.0, -28.0] {
        fate = fate_by(start, route_to_crack(start.show(), lane, swing))
        if fate == :banked(start.show().seam) { return true }
      }
    }
  }

  false
}

test "any coin in a purse can reach the crack in any of that evening's shows" {
  set_time_limit(120s)
  day = Day.all[each(0..Day.all.size)]
  show_number = each(0..day.lineup().shows.size)
  for coin in Set.of(day.lineup().purse) {
    expect can_be_banked(one_coin_evening(show_number, coin, day: day))
  }
}

test "no single coin meets a goal after Monday, and the purse is worth more than both" (day: Day) {
  (one, two) = day.lineup().goals
  expect 0 < one < two < day.cents_in_purse()
  expect day == :monday or day.lineup().purse.all(coin => coin.cents < one)
}

fn all_shows() -> List<(Day, Show)> {
  Day.all.flat_map(day => day.lineup().shows.map(show => (day, show)))
}

// The dock's tests try the news's advice, so no other may be longer.
test "every show has a title and advice of its own, which fit the dock" {
  shows_in_week = all_shows().map(((_, show)) => show)
  expect Set.of(shows_in_week.map(show => show.title)).size == shows_in_week.size
  expect Set.of(shows_in_week.map(show => show.advice)).size == shows_in_week.size
  expect shows_in_week.all(show => show.title.size <= "A detective story".size)
  expect shows_in_week.all(show => show.advice.size <= shows_in_week[0].advice.size)
}

test "crumbs come every day from Wednesday, along the front, and are explained at once" {
  crumbed = all_shows().filter(((_, show)) => not show.crumbs.is_empty())
  expect Set.of(crumbed.map(((day, _)) => day)) == Set.of(Day.all[2..])
  expect crumbed[0].1.advice.starts_with("Crumbs! They slow")
  expect crumbed.all(((_, show)) => show.crumbs.any(spill => spill.front == 120.0))
}

test "each show has its own crumbs, from the tick that brings it on" (day: Day) {
  var evening = Evening(day)
  while evening.phase is not :over {
    expect evening.sofa.seat.crumbs == evening.show().crumbs
    evening.launch()
    evening.step(1.0)
  }
}

test "a coin leaves Wednesday's first crumbs slower than without them, and turns as it would" {
  with_crumbs = waited(Evening(:wednesday), 1).sofa
  var without = with_crumbs
  without.scatter([])
  var speeds = List<F64>()
  for sofa in [with_crumbs, without] {
    var roller = Roller(:quarter, point(150.0, 116.0), 0.0)
    while roller.at.x < 200.0 {
      before = copy roller
      sofa.carry(edit roller, roller.lean_toward(point(220.0, 112.0)))
      turn = 290.0 * before.lean / (4.9 * before.speed) / 120.0
      expect roller.heading.is_near(before.heading + turn, 1e-12)
    }

    speeds.push(roller.speed)
  }

  expect speeds[0] < speeds[1] - 10.0
}

// The percentage of the purse's coins that these routes bank, over every show and six moments.
fn percent_banked(day: Day, lanes: [F64], swings: [F64]) -> Int {
  var banked = 0, rolled = 0
  for number, show in day.lineup().shows {
    for coin in Set.of(day.lineup().purse) {
      weight = day.lineup().purse.count(other => other == coin)
      var start = one_coin_evening(number, coin, day: day)
      for _ in 0..6 {
        start = waited(start, 1)
        for lane in lanes {
          for swing in swings {
            rolled += weight
            if fate_by(start, route_to_crack(show, lane, swing)) is some(:banked(_)) {
              banked += weight
            }
          }
        }
      }
    }
  }

  100 * banked / rolled
}

test "hugging the front edge pays on Monday, and later the valleys pay far better" {
  set_time_limit(120s)
  day = Day.all[each(0..7)]
  by_front = percent_banked(day, [112.0, 106.0, 100.0], [28.0])
  by_valleys = percent_banked(day, [88.0, 78.0, 68.0], [28.0, 14.0])
  match day {
    :monday => expect by_front > 60
    :tuesday => expect by_front < 30 and by_valleys > by_front + 10
    else => expect by_front < 10 and by_valleys > by_front + 10
  }
}

test "each day banks less by the same routes than the one before, and asks for more of its purse" {
  set_time_limit(120s)
  shares = Day.all.map(day => percent_banked(day, [106.0, 88.0, 78.0, 68.0], [28.0, -14.0]))
  asked = Day.all.map(day => 100 * day.lineup().goals.0 / day.cents_in_purse())
  for index in 1..7 {
    expect shares[index] < shares[index - 1] and asked[index] > asked[index - 1]
  }
}

test "moves come every day from Friday, to an empty cushion, and are explained at once" {
  restless = all_shows().filter(((_, show)) => show.move is not none)
  expect Set.of(restless.map(((day, _)) => day)) == Set.of(Day.all[4..])
  expect restless[0].1.advice.starts_with("Walt keeps changing cushions")
  for (_, show) in restless {
    expect show.move is some(move)
      and show.parts.any(own => own.who == move.who and own.cushion == move.from)
      and show.parts.all(own => own.cushion != move.to)
  }
}
