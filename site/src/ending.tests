import test_tabs { BrowserTab, css, wait }
import ./helpers { lead_into_crack, open_game, waste_coins }

with test_tabs

// Banks the nickel, and sends the other eight coins over the edge.
fn play_an_evening() -> BrowserTab {
  tab = open_game()
  lead_into_crack(tab)
  wait(3s)
  waste_coins(tab, 8)
  tab
}

test "the evening ends with a cutaway of the hoard" {
  set_time_limit(5m)
  tab = play_an_evening()
  expect tab.name_of(css("canvas")) == "The sofa cut open, with 167 coins inside"
}
