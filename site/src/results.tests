import test_tabs { BrowserTab, css, wait }
import ./helpers {
  bank_90_cents, finish_with_75_cents, lead_into_crack, open_game, open_game_on, store_result,
  text_of, waste_coins,
}

with test_tabs

fn saved_texts(tab: BrowserTab) -> List<Text> {
  tab.stored_keys(:unsent).filter_map(key => tab.stored(:unsent, key)).sorted()
}

test "a new browser starts on Monday's news, with the goal of $0.75" {
  tab = open_game()
  expect text_of(tab, ".goal") == "Monday ☆☆☆ Next star at $0.75"
  expect text_of(tab, ".dock h2") == "Coin 1 of 9 · 7:00 pm · The news"
}

test "the goal moves up as it's met, and a reload keeps the coins but records no result" {
  set_time_limit(5m)
  tab = open_game()
  bank_90_cents(tab)
  expect text_of(tab, ".goal") == "Monday ★☆☆ Next star at $1.50"
  tab.reload()
  expect text_of(tab, ".goal") == "Monday ☆☆☆ Next star at $0.75" and saved_texts(tab) == []
  expect text_of(tab, ".figures dd") == "$0.00|$11.03"
}

test "a finished evening is saved once, and a reload starts the day that it opened" {
  set_time_limit(5m)
  tab = open_game()
  finish_with_75_cents(tab)
  wait(3s)
  expect saved_texts(tab) == [`{"day":"monday","cents":75}`] and tab.stored_keys(:local) == []
  tab.reload()
  expect text_of(tab, ".goal") == "Tuesday ☆☆☆ Next star at $0.15"
  expect text_of(tab, ".dock h2") == "Coin 1 of 6 · 7:00 pm · The weather"
  expect text_of(tab, ".choice .token") == "10|1|5" and text_of(tab, ".balance") == "$10.88"
  tab.press("g")
  expect tab.texts(css(".way-in"))[..3] == ["Play", "Play", "Locked. A star on Tuesday opens it."]
}

test "someone who has only a hoard keeps it, and starts on Monday" {
  tab = open_game()
  tab.store(:local, "hoard", `{"coins":["dollar"]}`)
  tab.store_file("deposits/one", `{"coin":"dime","time":"2027-01-01T00:00:00Z"}`)
  tab.reload()
  expect text_of(tab, ".goal strong") == "Monday" and text_of(tab, ".balance") == "$1.10"
}

test "the page opens on Sunday once every day has a star" {
  tab = open_game_on(:sunday)
  store_result(tab, :sunday, 366)
  tab.reload()
  expect text_of(tab, ".goal") == "Sunday ☆☆☆ Next star at $2.05"
}

fn ending_warns(tab: BrowserTab) -> Bool {
  tab.has_text(css("main"), "This result couldn't be saved, and will be lost when the page closes.")
}

// Monday's best in the guide, and then any warnings there.
fn in_guide(tab: BrowserTab) -> Text {
  tab.press("g")
  seen = tab.texts(css(".guide td.best"))[..1] + tab.texts(css(".guide .warning"))
  tab.press("escape")
  seen.join("|")
}

fn bank_a_nickel_and_fill_the_storage() -> BrowserTab {
  tab = open_game()
  lead_into_crack(tab)
  wait(3s)
  tab.set_storage_full(true)
  waste_coins(tab, 8)
  tab
}

test "the ending and the guide warn of a result that can't be saved, until a reload loses it" {
  set_time_limit(5m)
  tab = bank_a_nickel_and_fill_the_storage()
  expect text_of(tab, ".figures dd") == "$0.05|$10.18" and ending_warns(tab)
  expect in_guide(tab) == "$0.05|Some results couldn't be saved."
  tab.reload()
  expect in_guide(tab) == "None" and text_of(tab, ".warning") == ""
  expect text_of(tab, ".balance") == "$10.18"
}

test "once there's room, the next result is saved, and its ending has no warning" {
  set_time_limit(5m)
  tab = bank_a_nickel_and_fill_the_storage()
  expect ending_warns(tab)
  tab.set_storage_full(false)
  tab.click("Monday again")
  wait(1s)
  finish_with_75_cents(tab)
  expect tab.is_visible("On to Tuesday") and not ending_warns(tab)
  expect in_guide(tab) == "$0.75|Some results couldn't be saved."
  tab.reload()
  expect in_guide(tab) == "$0.75" and text_of(tab, ".goal strong") == "Tuesday"
}
