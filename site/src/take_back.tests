// Taking a roll back, through the page.
import test_tabs { BrowserTab, css, wait }
import ./helpers {
  Seen, bank, bests, comes_to_say, drop_coin, figures, hold_at, in_cooking, in_the_news,
  in_the_quiz, lead_into_crack, mondays_news, mondays_quiz, open_game, seen, text_of, waste_coins,
}
import ./rules/plane { point }

with test_tabs

fn is_offered(tab: BrowserTab) -> Bool { text_of(tab, ".take-back") == "Take it back" }

test "R brings back the quarter, chosen and on its mark, and the sofa forgets the roll" {
  set_time_limit(3m)
  tab = open_game()
  tab.press("3")
  tab.press("r")
  expect text_of(tab, ".remark").starts_with("One more deposit")
  expect not is_offered(tab)
  drop_coin(tab, "quarter")
  expect is_offered(tab)
  tab.press("r")
  wait(3s)
  expect seen(tab) == Seen { ..mondays_news, chosen: "Quarter" }
  expect text_of(tab, ".remark").starts_with("What roll? I have a very short memory")
  tab.press("space")
  expect text_of(tab, ".remark").starts_with("One more deposit")
}

test "R does nothing behind the guide or the help, and works once it has closed" {
  set_time_limit(3m)
  tab = open_game()
  waste_coins(tab, 1)
  tab.press(each("g", "p"))
  tab.press("r")
  tab.press("escape")
  expect seen(tab) == mondays_quiz and is_offered(tab)
  tab.press("r")
  expect seen(tab) == mondays_news
}

test "the last coin can be taken back, and then there's no ending and no result" {
  set_time_limit(5m)
  tab = open_game()
  waste_coins(tab, 8)
  drop_coin(tab, "nickel")
  wait(1s)
  tab.press("r")
  wait(20s)
  expect seen(tab)
    == Seen { ..mondays_news, show: "Coin 9 of 9 · 11:00 pm · The test card", coins: "5" }
  tab.press("g")
  expect bests(tab)[0] == "None"
}

test "an evening with a roll taken back has no second offer, and earns its star like any other" {
  set_time_limit(5m)
  tab = open_game()
  tab.press("3")
  waste_coins(tab, 1)
  tab.press("r")
  bank(tab, "3", in_the_news)
  expect figures(tab) == "$0.25|$10.38"

  waste_coins(tab, 1)
  expect not is_offered(tab)
  tab.press("r")
  expect seen(tab) == Seen {
    ..mondays_news,
    show: "Coin 3 of 9 · 8:00 pm · Cartoons",
    coins: "10|1|50",
    chosen: "Dime",
    figures: "$0.25|$10.38",
  }

  waste_coins(tab, 1)
  bank(tab, "2", in_cooking)
  waste_coins(tab, 5)
  expect text_of(tab, ".statement h2") == "You banked $0.75 of $2.31"
  expect text_of(tab, ".rating > *") == "★☆☆|$0.75 short of two stars.|A new best for Monday!"
  expect text_of(tab, ".total strong") == "$10.88"
  expect text_of(tab, ".receipt .token") == "25|5|10|50|1|10|25|$1|5"
  expect text_of(tab, ".receipt .place")
    == "Banked|On the rug|On the rug|Banked" + "|On the rug".repeat(5)

  tab.click("Monday again")
  wait(1s)
  drop_coin(tab, "nickel")
  expect is_offered(tab)
}

test "the offer goes as the next coin sets off, and comes back for that one if it's lost" {
  set_time_limit(3m)
  tab = open_game()
  waste_coins(tab, 1)
  expect is_offered(tab)
  tab.press("space")
  tab.press("r")
  expect not is_offered(tab) and tab.is_visible("Lean left")
  drop_coin(tab, "dime")
  expect is_offered(tab)
  tab.press("r")
  expect seen(tab) == mondays_quiz
}

// Holds the pointer on a place of the canvas until the sofa says how the roll ended.
fn is_offered_after(tab: BrowserTab, x: F64, y: F64, words: Str) -> Bool {
  hold_at(tab, point(x, y))
  expect comes_to_say(tab, words)
  tab.pointer_up()
  is_offered(tab)
}

test "there's no offer once the next coin has been banked or has come to rest" {
  set_time_limit(3m)
  tab = open_game()
  waste_coins(tab, 1)
  if each(true, false) {
    bank(tab, "1", in_the_quiz)
    expect text_of(tab, ".tonight") == "$0.10" and not is_offered(tab)
  } else {
    expect not is_offered_after(tab, 1050.0, 520.0, "The dime has come to rest.")
  }

  wait(3s)
  tab.press("r")
  expect seen(tab).show.starts_with("Coin 3 of 9")
}

test "R does nothing while the sofa is thanking you for a coin" {
  set_time_limit(3m)
  tab = open_game()
  lead_into_crack(tab)
  expect text_of(tab, ".remark") == "One nickel, received with thanks."
  tab.press("r")
  wait(250ms)
  expect text_of(tab, ".remark") == "One nickel, received with thanks."
  wait(3s)
  expect seen(tab) == Seen { ..mondays_quiz, figures: "$0.05|$10.18" }
}

test "R does nothing when a coin that was taken back is lost again" {
  set_time_limit(3m)
  tab = open_game()
  drop_coin(tab, "nickel")
  tab.press("r")
  expect seen(tab) == mondays_news
  drop_coin(tab, "nickel")
  tab.press("r")
  wait(250ms)
  expect text_of(tab, ".remark").starts_with("The nickel went over the edge.")
  wait(3s)
  expect seen(tab) == mondays_quiz and not is_offered(tab)
}

test "a coin that's pocketed brings the offer" {
  set_time_limit(3m)
  expect is_offered_after(open_game(), 352.0, 447.0, "The nickel rolled into Gran's pocket.")
}

test "Pip grabs a coin that's led through her patch of light, which brings the offer" {
  set_time_limit(3m)
  tab = open_game()
  waste_coins(tab, 2)
  wait(4s)
  expect is_offered_after(tab, 700.0, 440.0, "Pip grabbed the quarter.")
  expect text_of(tab, ".balance") == "$10.13"
}

test "the ending doesn't wait for an answer, and has no offer" {
  set_time_limit(5m)
  tab = open_game()
  waste_coins(tab, 8)
  drop_coin(tab, "nickel")
  wait(2s)
  expect is_offered(tab)
  wait(500ms)
  expect tab.is_visible("Monday again") and not is_offered(tab)
  tab.press("r")
  expect tab.is_visible("Monday again") and tab.count(css(".receipt li")) == 9
}
