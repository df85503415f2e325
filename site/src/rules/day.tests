test "a day has five to nine shows, and a coin for each" (day: Day) {
  expect 5 <= day.lineup().shows.size <= 9 and day.lineup().purse.size == day.lineup().shows.size
}

test "nobody shares a cushion, or has two" (day: Day) {
  for show in day.lineup().shows {
    expect Set.of(show.parts.map(own => own.cushion)).size == show.parts.size
    expect Set.of(show.parts.map(own => own.who)).size == show.parts.size
  }
}
