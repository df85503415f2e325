import test_tabs { css }
import ./helpers { bests, figures, is_pressed, open_days, open_game, saved_results, store_result }

test "muting is remembered, and M undoes it" with test_tabs {
  tab = open_game()
  tab.click("Mute")
  tab.reload()
  expect tab.attribute("Mute", "aria-pressed") == "true"
  tab.press("m")
  expect tab.attribute("Mute", "aria-pressed") == "false"
}

test "muting by key and by button touches neither the results nor the savings" with test_tabs {
  tab = open_game()
  store_result(tab, :monday, 75)
  tab.store(:local, "hoard", `{"coins":["dollar"]}`)
  tab.reload()
  tab.press("m")
  tab.click("Mute")
  tab.press("m")
  tab.reload()
  expect is_pressed(tab, "Mute") and figures(tab) == "$0.00|$1.00"
  tab.press("g")
  expect bests(tab) == ["$0.75"] + List<Text>.filled(6, "None")
    and open_days(tab) == "Monday Tuesday"
  expect tab.count(css(".warning")) == 0 and saved_results(tab) == [`{"day":"monday","cents":75}`]
}
