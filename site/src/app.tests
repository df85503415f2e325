import test_tabs
import ./helpers { is_pressed, open_game, pixel, text_of }

with test_tabs

test "the page opens on a green sofa, with three coins to choose from" {
  tab = open_game()
  cloth = pixel(tab, 576.0, 296.0)
  expect cloth.g > cloth.r + 40
  expect text_of(tab, ".dock h2") == "Coin 1 of 9 · 7:00 pm · The news"
  expect text_of(tab, ".choice small") == "steady|nimble|steady"
  expect is_pressed(tab, "Nickel")
}

test "random clicks and keys don't break the page" {
  set_time_limit(3m)
  tab = open_game()
  tab.run_random_steps(30)
  expect text_of(tab, "h1") == "A Coin Comes to Rest"
}
