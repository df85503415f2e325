import test_tabs
import ./helpers { open_game }

test "muting is remembered, and M undoes it" with test_tabs {
  tab = open_game()
  tab.click("Mute")
  tab.reload()
  expect tab.attribute("Mute", "aria-pressed") == "true"
  tab.press("m")
  expect tab.attribute("Mute", "aria-pressed") == "false"
}
