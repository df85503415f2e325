import test_tabs { BrowserTab, TestColor, css, wait }

import ./helpers {
  bests, figures, finish_with_150_cents, finish_with_71_cents, finish_with_75_cents,
  finish_with_a_nickel, lead_into_crack, open_game, pixel, saved_results, store_result, text_of,
}
import ./rules/day { Day }

with test_tabs

// Banks the nickel, and sends the other eight coins over the edge.
fn play_an_evening() -> BrowserTab {
  tab = open_game()
  finish_with_a_nickel(tab)
  tab
}

fn has_coins_on_the_floor(tab: BrowserTab) -> Bool {
  canvas = tab.bounding_box(css("canvas"))
  y = canvas.height / 2.0 + 290.0 * canvas.width / 1280.0
  [-10.0, -5.0, 0.0, 5.0, 10.0].any(x => pixel(tab, canvas.width / 2.0 + x, y).r > 200)
}

test "the evening ends with a cutaway of the hoard" {
  set_time_limit(5m)
  tab = play_an_evening()
  expect tab.name_of(css("canvas")) == "The sofa cut open, with 167 coins inside"
  expect text_of(tab, ".statement h2") == "You banked $0.05 of $2.31"
  expect text_of(tab, "tbody td")
    == [
      "Pennies|88|$0.88", "Nickels|28|$1.40", "Dimes|34|$3.40",
      "Quarters|16|$4.00", "Half dollars|1|$0.50", "Dollars|0|$0.00",
    ].join("|")
  expect text_of(tab, ".total strong") == "$10.18"
  expect text_of(tab, ".receipt .token") == "5|10|25|1|50|10|25|$1|5"
  expect text_of(tab, ".receipt .place") == "Banked" + "|On the rug".repeat(8)

  // The picture is of the saved hoard, so it empties when that does.
  expect has_coins_on_the_floor(tab)
  tab.store(:local, "hoard", `{"coins":[]}`)
  wait(500ms)
  expect not has_coins_on_the_floor(tab)
}

test "the ending warns beside each balance, while some savings can't be read" {
  set_time_limit(5m)
  tab = play_an_evening()
  expect text_of(tab, ".warning") == ""
  tab.store_file("deposits/odd", `{"coin":"doubloon"}`)
  for selector in ["header .warning", ".total + .warning"] {
    expect text_of(tab, selector) == "Some savings couldn't be read, and aren't counted."
  }

  expect text_of(tab, ".balance, .total strong") == "$10.18|$10.18"
}

test "another evening starts with a full purse, and keeps the balance" {
  set_time_limit(5m)
  tab = play_an_evening()
  tab.press_in("Monday again", "space")
  expect text_of(tab, ".dock h2") == "Coin 1 of 9 · 7:00 pm · The news"
  expect figures(tab) == "$0.00|$10.18"
  wait(1s)
  lead_into_crack(tab)
  expect figures(tab) == "$0.05|$10.23"
}

test "the keys that choose a coin change nothing at the ending" {
  set_time_limit(5m)
  tab = play_an_evening()
  for key in ["1", "2", "3"] { tab.press(key) }
  wait(5s)
  expect text_of(tab, ".statement h2") == "You banked $0.05 of $2.31"
  expect tab.count(css(".receipt li")) == 9
  expect text_of(tab, ".balance, .total strong") == "$10.18|$10.18"
  expect saved_results(tab) == [`{"day":"monday","cents":5}`]
}

fn rating(tab: BrowserTab) -> Text { text_of(tab, ".rating > *") }

fn offers(tab: BrowserTab) -> Text { text_of(tab, ".offers button") }

test "71 cents is a best that falls 4 cents short, and doesn't open Tuesday" {
  set_time_limit(5m)
  tab = open_game()
  finish_with_71_cents(tab)
  expect rating(tab) == "☆☆☆|$0.04 short of one star.|A new best for Monday!"
  expect text_of(tab, ".total strong") == "$10.84" and offers(tab) == "Monday again"
  tab.press("g")
  expect bests(tab)[0] == "$0.71" and text_of(tab, ".way-in button") == "Play"
}

test "four Mondays in a row keep the best of them, and Tuesday stays on offer" {
  set_time_limit(10m)
  tab = open_game()
  finish_with_75_cents(tab)
  expect rating(tab) == "★☆☆|$0.75 short of two stars.|A new best for Monday!"
  expect text_of(tab, ".total strong") == "$10.88" and offers(tab) == "Monday again|On to Tuesday"

  tab.click("Monday again")
  wait(1s)
  finish_with_150_cents(tab)
  expect rating(tab) == "★★☆|$0.81 short of three stars.|A new best for Monday!"
  expect text_of(tab, ".total strong") == "$12.38"

  tab.click("Monday again")
  wait(1s)
  finish_with_a_nickel(tab)
  expect rating(tab) == "☆☆☆|$0.70 short of one star.|Monday's best is $1.50."
  expect text_of(tab, ".total strong") == "$12.43" and offers(tab) == "Monday again|On to Tuesday"

  tab.click("Monday again")
  wait(1s)
  finish_with_150_cents(tab)
  expect rating(tab) == "★★☆|$0.81 short of three stars.|Monday's best is $1.50."

  tab.click("On to Tuesday")
  expect text_of(tab, ".dock h2") == "Coin 1 of 6 · 7:00 pm · The weather"
  expect figures(tab) == "$0.00|$13.93"
}

// The color at a point of the scene, which the cutaway shows whole.
fn in_cutaway(tab: BrowserTab, x: F64, y: F64) -> TestColor {
  canvas = tab.bounding_box(css("canvas"))
  zoom = min(canvas.width / 1280.0, canvas.height / 740.0)
  pixel(tab, canvas.width / 2.0 + (x - 640.0) * zoom, canvas.height / 2.0 + (y - 370.0) * zoom)
}

// Whether something bright hangs in each day's place, among the dark springs.
fn hanging(tab: BrowserTab) -> List<Bool> {
  List.filled_by(7, number => [-21.0, -10.0, 0.0, 10.0, 21.0].any(off => {
    color = in_cutaway(tab, 205.0 + 145.0 * F64(number) + off, 474.0)
    max(color.r, color.b) > 170
  }))
}

test "each day with a star adds a lost thing, whose caption can be read on a phone" {
  set_time_limit(5m)
  tab = open_game()
  finish_with_75_cents(tab)
  wait(6s)
  expect text_of(tab, ".lost-things li") == "The remote|The other sock|Gran's specs"
  expect hanging(tab) == [true] + List.filled(6, false)

  // A result with no star adds nothing.
  store_result(tab, :tuesday, 14)
  store_result(tab, :friday, 90)
  wait(500ms)
  expect hanging(tab) == [true, false, false, false, true, false, false]

  for day in Day.all { store_result(tab, day, day.cents_in_purse()) }
  wait(500ms)
  expect hanging(tab) == List.filled(7, true) and text_of(tab, ".total strong") == "$10.88"
  for (width, height) in [(320, 568), (390, 800), (740, 360)] {
    tab.resize(width, height)
    wait(500ms)
    captions = tab.bounding_boxes(css(".lost-things li"))
    expect captions.size == 9 and tab.bounding_box(css(".lost-things")).height > 40.0
    expect captions.all(line => line.height > 16.0 and 0.0 <= line.x <= F64(width) - line.width)
    expect not tab.overflows_horizontally(css("html, .ending, .statement, .offers"))
  }
}
