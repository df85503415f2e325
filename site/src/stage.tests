// These read the picture back, at places that were worked out by hand from the seat's measurements.
import test_tabs { BrowserTab, wait }
import ./helpers { open_game, pixel, waste_coins }

with test_tabs

fn is_hole(tab: BrowserTab, x: F64, y: F64) -> Bool { pixel(tab, x, y).g < 30 }

fn is_silver(tab: BrowserTab, x: F64, y: F64) -> Bool { pixel(tab, x, y).b > 200 }

test "only the show's crack is drawn open" {
  tab = open_game()
  expect is_hole(tab, 647.0, 520.0) and not is_hole(tab, 401.0, 520.0)
  waste_coins(tab, 1)
  wait(1s)
  expect is_hole(tab, 401.0, 520.0) and not is_hole(tab, 647.0, 520.0)
}

test "the coin on the mark is the chosen one, until it rolls away" {
  tab = open_game()
  tab.click("Quarter")
  wait(250ms)
  expect is_silver(tab, 163.0, 533.0)
  tab.click("Dime")
  wait(250ms)
  expect not is_silver(tab, 163.0, 533.0) and is_silver(tab, 163.0, 543.0)
  tab.click("Roll")
  wait(1s)
  expect not is_silver(tab, 163.0, 543.0)
}

test "the light ends at Walt's reach, and goes out when he shuts his eyes" {
  tab = open_game()
  expect pixel(tab, 1012.0, 535.0).r > 85 and pixel(tab, 1012.0, 567.0).r < 70
  wait(7s)
  expect pixel(tab, 1012.0, 535.0).r < 70
}
