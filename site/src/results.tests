import test_tabs { BrowserTab, css, wait }
import ./helpers {
  bank_90_cents, finish_with_75_cents, open_game, open_game_on, store_result, text_of,
}

with test_tabs

fn saved_texts(tab: BrowserTab) -> List<Text> {
  tab.stored_keys(:unsent).filter_map(key => tab.stored(:unsent, key)).sorted()
}

test "a new browser starts on Monday's news, with the goal of $0.75" {
  tab = open_game()
  expect text_of(tab, ".goal") == "Monday ☆☆☆ Next star at $0.75"
  expect text_of(tab, ".dock h2") == "Coin 1 of 9 · 7:00 pm · The news"
}

test "the goal moves up as it's met, and a reload keeps the coins but records no result" {
  set_time_limit(5m)
  tab = open_game()
  bank_90_cents(tab)
  expect text_of(tab, ".goal") == "Monday ★☆☆ Next star at $1.50"
  tab.reload()
  expect text_of(tab, ".goal") == "Monday ☆☆☆ Next star at $0.75" and saved_texts(tab) == []
  expect text_of(tab, ".figures dd") == "$0.00|$11.03"
}

test "a finished evening is saved once, and a reload starts the day that it opened" {
  set_time_limit(5m)
  tab = open_game()
  finish_with_75_cents(tab)
  wait(3s)
  expect saved_texts(tab) == [`{"day":"monday","cents":75}`] and tab.stored_keys(:local) == []
  tab.reload()
  expect text_of(tab, ".goal") == "Tuesday ☆☆☆ Next star at $0.15"
  expect text_of(tab, ".dock h2") == "Coin 1 of 6 · 7:00 pm · The weather"
  expect text_of(tab, ".choice .token") == "10|1|5" and text_of(tab, ".balance") == "$10.88"
  tab.press("g")
  expect tab.texts(css(".way-in"))[..3] == ["Play", "Play", "Locked. A star on Tuesday opens it."]
}

test "someone who has only a hoard keeps it, and starts on Monday" {
  tab = open_game()
  tab.store(:local, "hoard", `{"coins":["dollar"]}`)
  tab.store_file("deposits/one", `{"coin":"dime","time":"2027-01-01T00:00:00Z"}`)
  tab.reload()
  expect text_of(tab, ".goal strong") == "Monday" and text_of(tab, ".balance") == "$1.10"
}

test "the page opens on Sunday once every day has a star" {
  tab = open_game_on(:sunday)
  store_result(tab, :sunday, 366)
  tab.reload()
  expect text_of(tab, ".goal") == "Sunday ☆☆☆ Next star at $2.05"
}
