import test_tabs { BrowserTab, css, wait }
import ./helpers {
  Seen, bests, figures, finish_with_150_cents, finish_with_75_cents, finish_with_a_nickel, hold_at,
  lead_into_crack, mondays_news, on_the_rug, open_days, open_game, open_game_on, saved_results,
  says_unread, seen, store_result, text_of, waste_coins,
}

with test_tabs

test "a finished evening is saved once, and a reload starts the day that it opened" {
  set_time_limit(5m)
  tab = open_game()
  finish_with_75_cents(tab)
  wait(3s)
  expect saved_results(tab) == [`{"day":"monday","cents":75}`] and tab.stored_keys(:local) == []
  tab.reload()
  expect text_of(tab, ".goal") == "Tuesday ☆☆☆ Next star at $0.15"
  expect text_of(tab, ".dock h2") == "Coin 1 of 6 · 7:00 pm · The weather"
  expect text_of(tab, ".choice .token") == "10|1|5" and text_of(tab, ".balance") == "$10.88"
  tab.press("g")
  expect tab.texts(css(".way-in"))[..3] == ["Play", "Play", "Locked. A star on Tuesday opens it."]
}

test "someone who has only a hoard keeps it, and starts on Monday" {
  tab = open_game()
  tab.store(:local, "hoard", `{"coins":["dollar"]}`)
  tab.store_file("deposits/one", `{"coin":"dime","time":"2027-01-01T00:00:00Z"}`)
  tab.reload()
  expect text_of(tab, ".goal strong") == "Monday" and text_of(tab, ".balance") == "$1.10"
}

test "the page opens on Sunday once every day has a star" {
  tab = open_game_on(:sunday)
  store_result(tab, :sunday, 366)
  tab.reload()
  expect text_of(tab, ".goal") == "Sunday ☆☆☆ Next star at $2.05"
}

test "two tabs keep the better of their results, before and after a reload" {
  set_time_limit(10m)
  (first, second) = (open_game(), open_game())

  // A hidden tab's evening stands still, and the routes count on when they're played.
  for tab in [first, second] { tab.reload() }
  wait(1s)
  second.hide()
  finish_with_150_cents(first)
  first.hide()
  second.show()
  finish_with_a_nickel(second)
  first.show()
  expect text_of(second, ".rating .best") == "Monday's best is $1.50."
  for _ in 0..2 {
    for tab in [first, second] {
      tab.press("g")
      expect bests(tab)[0] == "$1.50" and open_days(tab) == "Monday Tuesday"
      expect text_of(tab, ".balance") == "$11.68"
      tab.reload()
    }
  }
}

test "two tabs that finish at the same moment both keep their results" {
  set_time_limit(10m)
  tabs = [open_game(), open_game_on(:thursday)]
  for tab in tabs { tab.reload() }
  wait(1s)
  for _ in 0..5 {
    for tab in tabs { hold_at(tab, on_the_rug) }
    wait(5.5s)
    for tab in tabs { tab.pointer_up() }
  }

  for tab in tabs {
    tab.press("g")
    expect bests(tab)[3] == "$0.00" and tab.stored_keys(:unsent).size == 3 + 2
  }
}

test "a spoiled result counts as none, is left untouched, and brings no savings warning" {
  set_time_limit(5m)
  tab = open_game_on(:tuesday)
  tab.store(:unsent, "result/monday-75", `{"day":"mon`)
  tab.reload()
  wait(1s)
  tab.press("g")
  expect seen(tab) == Seen { ..mondays_news, dialogs: 1 } and open_days(tab) == "Monday"
  expect says_unread(tab) and not tab.has_text(css("body"), "Some savings")
  tab.press("escape")
  wait(1s)
  finish_with_75_cents(tab)
  tab.press("g")
  expect says_unread(tab) and open_days(tab) == "Monday Tuesday"
  expect tab.stored(:unsent, "result/monday-75") == `{"day":"mon`
}

test "a result that the browser won't save lasts until the page closes" {
  set_time_limit(5m)
  tab = open_game()
  tab.set_storage_full(true)
  finish_with_75_cents(tab)
  tab.set_storage_full(false)
  store_result(tab, :friday, 5)
  tab.press("g")
  expect bests(tab)[0] == "$0.75" and open_days(tab) == "Monday Tuesday" and not says_unread(tab)
  tab.reload()
  expect seen(tab) == mondays_news
}

fn ending_warns(tab: BrowserTab) -> Bool {
  tab.has_text(css("main"), "This result couldn't be saved, and will be lost when the page closes.")
}

// Monday's best in the guide, and then any warnings there.
fn in_guide(tab: BrowserTab) -> Text {
  tab.press("g")
  lines = bests(tab)[..1] + tab.texts(css(".guide .warning"))
  tab.press("escape")
  lines.join("|")
}

fn bank_a_nickel_and_fill_the_storage() -> BrowserTab {
  tab = open_game()
  lead_into_crack(tab)
  wait(3s)
  tab.set_storage_full(true)
  waste_coins(tab, 8)
  tab
}

test "the ending and the guide warn of a result that can't be saved, until a reload loses it" {
  set_time_limit(5m)
  tab = bank_a_nickel_and_fill_the_storage()
  expect figures(tab) == "$0.05|$10.18" and ending_warns(tab)
  expect in_guide(tab) == "$0.05|Some results couldn't be saved."
  tab.reload()
  expect in_guide(tab) == "None" and text_of(tab, ".warning") == ""
  expect text_of(tab, ".balance") == "$10.18"
}

test "once there's room, the next result is saved, and its ending has no warning" {
  set_time_limit(5m)
  tab = bank_a_nickel_and_fill_the_storage()
  expect ending_warns(tab)
  tab.set_storage_full(false)
  tab.click("Monday again")
  wait(1s)
  finish_with_75_cents(tab)
  expect tab.is_visible("On to Tuesday") and not ending_warns(tab)
  expect in_guide(tab) == "$0.75|Some results couldn't be saved."
  tab.reload()
  expect in_guide(tab) == "$0.75" and text_of(tab, ".goal strong") == "Tuesday"
}

// Whether this is all in the window with no scrolling, and over no button.
fn is_in_plain_view(tab: BrowserTab, warning: Str, buttons: Str, window: (Int, Int)) -> Bool {
  words = tab.bounding_box(css(warning))
  0.0 <= words.x <= F64(window.0) - words.width
    and 0.0 <= words.y <= F64(window.1) - words.height
    and not tab.bounding_boxes(css(buttons)).any(button => button.overlaps(words))
}

// The storage is full or not in each order. What the page says is judged by what's really stored.
test "an ending warns just if its result isn't stored, and the guide just if any isn't" {
  set_time_limit(10m)
  tab = open_game_on(:thursday)
  var stored = saved_results(tab).size, lost = 0
  for is_full in [false, true, true, false, false] {
    tab.set_storage_full(is_full)
    waste_coins(tab, 5)
    was_stored = saved_results(tab).size == stored + 1
    if was_stored { stored += 1 } else { lost += 1 }
    expect tab.is_visible("Thursday again") and ending_warns(tab) == not was_stored
    expect in_guide(tab).contains("couldn't be saved") == (lost > 0)
    tab.click("Thursday again")
    wait(1s)
    expect not ending_warns(tab)
  }

  expect lost == 2
}

test "both warnings are in plain view and clear of the buttons, in a window of any shape" {
  set_time_limit(5m)
  tab = open_game_on(:thursday)
  tab.set_storage_full(true)
  waste_coins(tab, 5)
  for window in [(320, 480), (390, 800), (568, 320), (844, 390), (861, 600), (1280, 900)] {
    tab.resize(window.0, window.1)
    expect ending_warns(tab) and is_in_plain_view(tab, ".warning", "button", window)
    tab.press("g")
    expect is_in_plain_view(tab, ".guide .warning", ".guide button", window)
    tab.press("escape")
  }
}
