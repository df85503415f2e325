import test_tabs
import ./helpers { bank_90_cents, figures, open_game, saved_results, text_of }

with test_tabs

test "a new browser starts on Monday's news, with the goal of $0.75" {
  tab = open_game()
  expect text_of(tab, ".goal") == "Monday ☆☆☆ Next star at $0.75"
  expect text_of(tab, ".dock h2") == "Coin 1 of 9 · 7:00 pm · The news"
}

test "the goal moves up as it's met, and a reload keeps the coins but records no result" {
  set_time_limit(5m)
  tab = open_game()
  bank_90_cents(tab)
  expect text_of(tab, ".goal") == "Monday ★☆☆ Next star at $1.50"
  tab.reload()
  expect text_of(tab, ".goal") == "Monday ☆☆☆ Next star at $0.75" and saved_results(tab) == []
  expect figures(tab) == "$0.00|$11.03"
}
