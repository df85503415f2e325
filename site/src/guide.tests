import test_tabs { BrowserTab, css, in_row, wait }
import ./helpers {
  Seen, bank_90_cents, bests, bring_dime_to_rest, figures, finish_with_a_nickel, mondays_news,
  open_days, open_game, open_game_on, open_on_touch_screen, pixel, says_unread, seen, store_result,
  text_of,
}

with test_tabs

test "the guide lists each day's purse, goals, best and stars, and what opens a locked one" {
  tab = open_game()
  for (day, cents) in [(Day.monday, 231), (Day.tuesday, 27), (Day.wednesday, 40)] {
    store_result(tab, day, cents)
  }

  tab.click("TV guide")
  expect tab.texts(css(".guide tbody tr")) == [
    "Monday A quiet night in $2.31 $0.75, $1.50 $2.31 ★★★ Play",
    "Tuesday Small change, heavy eyelids $0.37 $0.15, $0.27 $0.27 ★★☆ Play",
    "Wednesday Baking night $1.05 $0.45, $0.80 $0.40 ☆☆☆ Play",
    "Thursday The cat has the remote $1.20 $0.60, $0.95 None ☆☆☆ Locked. A star on Wednesday opens it.",
    "Friday Musical cushions $1.75 $0.90, $1.40 None ☆☆☆ Locked. A star on Thursday opens it.",
    "Saturday Sports night, high stakes $2.95 $1.60, $2.35 None ☆☆☆ Locked. A star on Friday opens it.",
    "Sunday The grand finale $3.66 $2.05, $3.00 None ☆☆☆ Locked. A star on Saturday opens it.",
  ]
  expect not says_unread(tab)
}

test "in a new browser, no click, tap or key starts a locked day" {
  set_time_limit(3m)
  tab = open_game()
  tab.press("g")
  expect bests(tab) == List.filled(7, "None") and open_days(tab) == "Monday"
  for day in Day.all[1..] {
    for cell in [".day", ".way-in"] {
      tab.click(in_row(day.title, css(cell)))
      tab.tap(in_row(day.title, css(cell)))
    }
  }

  for key in ["2", "7", "down", "right", "t"] { tab.press(key) }
  expect tab.is_visible(css(".guide")) and seen(tab) == Seen { ..mondays_news, dialogs: 1 }
  for tabs in 0..5 {
    for _ in 0..tabs { tab.press("tab") }
    tab.press("enter")
    tab.press("escape")
    expect seen(tab) == mondays_news and tab.is_visible("Roll")
    tab.press("g")
  }
}

test "the keyboard alone starts an open day, with no question before the first roll" {
  tab = open_game_on(:wednesday)
  tab.press("g")
  for _ in 0..5 {
    if not tab.is_focused("Play Tuesday") { tab.press("tab") }
  }

  tab.press("space")
  expect seen(tab).day == "Tuesday" and seen(tab).show == "Coin 1 of 6 · 7:00 pm · The weather"
  expect tab.count(css("dialog")) == 0 and tab.is_visible("Roll")
  tab.press("space")
  expect tab.is_visible("Lean left")
}

// A row of the picture that runs through the starting mark, and along the coin's way from it.
fn coins_row(tab: BrowserTab) -> List<Int> {
  List.filled_by(40, step => pixel(tab, 150.0 + 6.0 * F64(step), 552.0).b)
}

test "the guide stops a roll, and asks before leaving it" {
  set_time_limit(5m)
  tab = open_game()
  bank_90_cents(tab)
  tab.press("space")
  wait(750ms)
  tab.press("g")
  wait(250ms)
  stopped = coins_row(tab)
  wait(10s)
  tab.click("Play Monday")
  wait(1s)
  tab.click("Stay")
  wait(1s)
  expect tab.is_visible(css(".guide")) and coins_row(tab) == stopped

  tab.click("Close")
  expect tab.is_visible("Lean left") and figures(tab) == "$0.90|$11.03"
  wait(750ms)
  expect coins_row(tab) != stopped

  tab.press("g")
  tab.click("Play Monday")
  wait(1s)
  tab.click("Start Monday")
  expect seen(tab) == Seen { ..mondays_news, figures: "$0.00|$11.03" }
  tab.press("g")
  expect bests(tab)[0] == "None" and open_days(tab) == "Monday"
}

test "starting afresh clears a coin from the seat" {
  set_time_limit(3m)
  tab = open_game()
  bring_dime_to_rest(tab)
  wait(3s)
  tab.press("g")
  tab.click("Play Monday")
  wait(1s)
  tab.click("Start Monday")
  wait(1s)
  for x in 0..12 {
    for y in 0..12 {
      (across, down) = (340.0 + 3.0 * F64(x), 550.0 + 3.0 * F64(y))
      expect pixel(tab, across, down).r < 150
    }
  }

  expect seen(tab) == mondays_news
}

test "a day that's locked while the question is asked doesn't start" {
  tab = open_game_on(:tuesday)
  tab.press("space")
  tab.press("g")
  tab.click("Play Tuesday")
  tab.store(:unsent, "result/monday-75", "spoiled")
  wait(1s)
  tab.click("Start Tuesday")
  expect open_days(tab) == "Monday" and tab.count(css(".choice")) == 0
}

test "the guide opens at the ending, and starts a day there without asking" {
  set_time_limit(5m)
  tab = open_game()
  finish_with_a_nickel(tab)
  tab.press("g")
  expect bests(tab)[0] == "$0.05"
  tab.double_click("Play Monday")
  wait(1s)
  expect seen(tab) == Seen { ..mondays_news, figures: "$0.00|$10.18" } and tab.is_visible("Roll")
}

test "the guide fits a phone, and a finger can start a day far down it" {
  set_time_limit(3m)
  (width, height) = each((320, 568), (390, 800), (568, 320), (721, 360))
  tab = open_on_touch_screen(width, height)
  for day in Day.all[..5] { store_result(tab, day, day.cents_in_purse()) }
  expect not tab.overflows_horizontally(css("html"))
  tab.tap("TV guide")
  wait(1s)
  guide = tab.bounding_box(css(".guide"))
  expect guide.x >= 0.0 and guide.x + guide.width <= F64(width)
  expect guide.y >= 0.0 and guide.y + guide.height <= F64(height)
  expect not tab.overflows_horizontally(css(".guide, .guide div, .guide td"))
  tab.tap("Play Saturday")
  expect text_of(tab, ".goal strong") == "Saturday"
}

test "the question before leaving can be read on a phone" {
  tab = open_game()
  tab.resize(320, 568)
  tab.press("space")
  tab.press("g")
  tab.click("Play Monday")
  wait(1s)
  expect not tab.bounding_box(css(".confirm h2")).overlaps(tab.bounding_box(css(".confirm p")))
  expect not tab.overflows_horizontally(css(".confirm"))
}
