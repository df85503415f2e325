import test_tabs { BrowserTab, css, wait }
import ./helpers {
  bring_dime_to_rest, comes_to_say, figures, hold_at, lead_into_crack, open_game, text_of,
  waste_coins,
}
import ./keyboard
import ./rules/coin { dollars }
import ./rules/plane { point }

with test_tabs

const warning = "Some savings couldn't be read, and aren't counted."

fn warns(tab: BrowserTab) -> Bool { tab.has_text(css("header"), warning) }

test "a deposit is added once, a lost coin isn't, and the balance outlasts a reload" {
  set_time_limit(3m)
  tab = open_game()
  expect figures(tab) == "$0.00|$10.13"
  lead_into_crack(tab)
  expect figures(tab) == "$0.05|$10.18"
  wait(3s)
  waste_coins(tab, 1)
  expect figures(tab) == "$0.05|$10.18"
  tab.reload()
  expect figures(tab) == "$0.00|$10.18"
}

test "a coin at rest is added to the balance when the next one knocks it in" {
  set_time_limit(3m)
  tab = open_game()
  bring_dime_to_rest(tab)
  wait(4s)
  expect figures(tab) == "$0.00|$10.13"

  tab.click("Quarter")
  hold_at(tab, point(388.0, 543.0))
  expect comes_to_say(tab, "One quarter, received")
  expect figures(tab) == "$0.35|$10.48"
}

test "two tabs that pay in at the same moment both count" {
  set_time_limit(3m)
  tabs = [open_game(), open_game()]
  tabs[1].click("Dime")
  for tab in tabs { hold_at(tab, point(900.0, 570.0)) }
  wait(3.5s)
  for tab in tabs { tab.point_at(css("canvas"), 640.0, 450.0) }
  wait(2s)
  expect figures(tabs[0]) == "$0.05|$10.28" and figures(tabs[1]) == "$0.10|$10.28"
}

// A saved text takes a moment to reach the other tabs, and up to a minute to reach the disk.
fn hold_back_saved_texts(tab: BrowserTab) {
  for key in tab.stored_keys(:local) { tab.store(:local, key, none) }
}

test "two tabs pay into the same sofa, whether or not one has yet heard of the other's deposit" {
  set_time_limit(3m)
  (first, second) = (open_game(), open_game())
  lead_into_crack(first)
  if each(false, true) { hold_back_saved_texts(second) }
  second.click("Dime")
  lead_into_crack(second)
  expect figures(first) == "$0.05|$10.28" and figures(second) == "$0.10|$10.28"
}

test "a deposit outlasts a browser that's killed just afterward" {
  set_time_limit(3m)
  tab = open_game()
  lead_into_crack(tab)
  hold_back_saved_texts(tab)
  tab.reload()
  expect figures(tab) == "$0.00|$10.18"
}

test "a pause doesn't add the last deposit again" {
  set_time_limit(3m)
  tab = open_game()
  lead_into_crack(tab)
  tab.press("p")
  wait(1s)
  tab.press("escape")
  wait(4s)
  expect text_of(tab, ".dock h2").starts_with("Coin 2 of 9") and figures(tab) == "$0.05|$10.18"
}

test "a hoard that an earlier version saved is kept, and new deposits join it" {
  set_time_limit(3m)
  tab = open_game()
  tab.store(:local, "hoard", `{"coins":["dollar","penny"]}`)
  tab.reload()
  wait(1s)
  lead_into_crack(tab)
  tab.reload()
  expect figures(tab) == "$0.00|$1.06"
}

test "a deposit still counts when the browser can't save it" {
  set_time_limit(5m)
  tab = open_game()
  tab.set_storage_full(true)
  lead_into_crack(tab)
  expect figures(tab) == "$0.05|$10.18"
  expect tab.has_text(css("body"), "couldn't be saved")

  // It's saved along with the next one, once there's room.
  tab.set_storage_full(false)
  wait(3s)
  waste_coins(tab, 8)
  tab.click("Monday again")
  wait(1s)
  lead_into_crack(tab)
  tab.reload()
  expect figures(tab) == "$0.00|$10.23"
}

test "the page warns of a deposit that can't be read, and plays on without touching it" {
  set_time_limit(3m)
  tab = open_game()
  tab.store_file("deposits/odd", `{"coin":"doubloon"}`)

  // It either turns up while the page is open, or is there as the page loads.
  if each(false, true) {
    tab.reload()
    wait(1s)
  }

  expect figures(tab) == "$0.00|$10.13" and warns(tab)
  lead_into_crack(tab)
  expect figures(tab) == "$0.05|$10.18" and warns(tab)
  tab.reload()
  expect figures(tab) == "$0.00|$10.18" and warns(tab)
  expect tab.stored_file("deposits/odd")?.text() == `{"coin":"doubloon"}`
}

test "the page warns of an earlier version's hoard that can't be read, and leaves it as it was" {
  set_time_limit(3m)
  saved = `{"coins":["dollar","doubloon"]}`
  tab = open_game()
  tab.store(:local, "hoard", `{"coins":["dollar","penny"]}`)
  expect figures(tab) == "$0.00|$1.01"
  tab.store(:local, "hoard", saved)
  tab.reload()
  wait(1s)
  expect figures(tab) == "$0.00|$10.13" and warns(tab)
  lead_into_crack(tab)
  expect figures(tab) == "$0.05|$10.18" and warns(tab) and tab.stored(:local, "hoard") == saved
}

// What may be saved, and what it's worth in cents. That's none if it can't be read.
const saved_hoards: List<(Text?, Int?)> = [
  (none, 1013),
  (`{"coins":["dollar"]}`, 100),
  (`{"coins":[]}`, 0),
  (`{"coins":["dollar","doubloon"]}`, none),
  (`{"coins":["dol`, none),
  ("null", none),
  ("", none),
]

const saved_deposits: List<(Text?, Int?)> = [
  (none, 0),
  (`{"coin":"dime","time":"2027-01-01T00:00:00Z"}`, 10),
  (`{"coin":"doubloon","time":"2027-01-01T00:00:00Z"}`, none),
  (`{"coin":"dime"}`, none),
  (`{"coin":"di`, none),
  ("", none),
]

// Another tab makes each change, so the warning has to come and go with no reload.
test "whatever is saved, the page warns just when the balance leaves some of it out" {
  set_time_limit(3m)
  tab = open_game()
  for (hoard_text, hoard_cents) in saved_hoards {
    tab.store(:local, "hoard", hoard_text)
    for (deposit_text, deposit_cents) in saved_deposits {
      if deposit_text is some(text) {
        tab.store_file("deposits/one", text.bytes)
      } else {
        tab.store_file("deposits/one", none)
      }

      expect text_of(tab, ".balance") == dollars((hoard_cents else 1013) + (deposit_cents else 0))
      expect warns(tab) == (hoard_cents is none or deposit_cents is none)
    }
  }
}

test "the warning is whole, by the balance and off the seat, in a window of any shape" {
  set_time_limit(3m)
  tab = open_game()
  tab.store(:local, "hoard", `{"coins":["dollar","doubloon"]}`)
  for width in [320, 390, 600, 601, 720, 721, 860, 900, 901, 1280] {
    for height in [320, 800] {
      tab.resize(width, height)
      (words, balance) = (tab.bounding_box(css(".warning")), tab.bounding_box(css(".balance")))
      (stage, buttons) = (tab.bounding_box(css(".stage")), tab.bounding_box(css(".buttons")))
      expect words.x >= 0.0 and words.x + words.width <= F64(width)
      expect not tab.overflows_horizontally(css("html, .warning"))
      expect (words.y - balance.y).abs() < 40.0 and not words.overlaps(balance)
      expect words.y + words.height <= stage.y and buttons.y + buttons.height <= F64(height)
    }
  }
}

test "muting doesn't add a deposit again" {
  set_time_limit(3m)
  tab = open_game()
  lead_into_crack(tab)
  tab.press("m")
  tab.reload()
  expect figures(tab) == "$0.00|$10.18"
}

// package.stet keeps other files from the deposits. This is for a task in savings.stet itself.
test "no key, button or wait changes the savings, before a reload or after it" {
  set_time_limit(5m)
  tab = open_game()
  lead_into_crack(tab)
  wait(3s)
  for _ in 0..2 {
    for button in ["Mute", "Pause and help", "Carry on", "Dime"] {
      tab.click(button)
      wait(1s)
    }

    for command in keyboard.commands {
      tab.press(command.keys)
      tab.press("escape")
    }

    tab.key_down("right")
    wait(10s)
    tab.key_up("right")
    tab.hide()
    tab.show()
    expect text_of(tab, ".balance") == "$10.18"
    tab.reload()
    expect figures(tab) == "$0.00|$10.18"
  }
}

test "the page never warns of good deposits, as they're saved, heard of or loaded" {
  set_time_limit(3m)
  (first, second) = (open_game(), open_game())
  always(
    () => not warns(first) and not warns(second),
    () => {
      lead_into_crack(first)
      second.reload()
      wait(1s)
    },
  )

  expect figures(second) == "$0.00|$10.18"
}
