// These read the picture back, at places that were worked out by hand from the seat's measurements.
import math { tau }
import test_tabs { BrowserTab, css, wait }
import ./helpers {
  bring_dime_to_rest, comes_to_say, hold_at, mondays_quiz, open_game, open_game_on, pixel, seen,
  text_of, waste_coins,
}
import ./rules/plane { Point, direction, point }

with test_tabs

fn is_hole(tab: BrowserTab, x: F64, y: F64) -> Bool { pixel(tab, x, y).g < 30 }

fn is_silver(tab: BrowserTab, x: F64, y: F64) -> Bool { pixel(tab, x, y).b > 200 }

test "only the show's crack is drawn open" {
  tab = open_game()
  expect is_hole(tab, 647.0, 520.0) and not is_hole(tab, 401.0, 520.0)
  waste_coins(tab, 1)
  wait(1s)
  expect is_hole(tab, 401.0, 520.0) and not is_hole(tab, 647.0, 520.0)
}

test "the coin on the mark is the chosen one, until it rolls away" {
  tab = open_game()
  tab.click("Quarter")
  wait(250ms)
  expect is_silver(tab, 163.0, 537.0)
  tab.click("Dime")
  wait(250ms)
  expect not is_silver(tab, 163.0, 537.0) and is_silver(tab, 163.0, 547.0)
  tab.click("Roll")
  wait(1s)
  expect not is_silver(tab, 163.0, 547.0)
}

test "the light ends at Walt's reach, and goes out when he shuts his eyes" {
  tab = open_game()
  expect pixel(tab, 1012.0, 552.0).r > 85 and pixel(tab, 1012.0, 584.0).r < 70
  wait(7s)
  expect pixel(tab, 1012.0, 552.0).r < 70
}

fn has_bright_mark(tab: BrowserTab, left: F64, top: F64) -> Bool {
  for column in 0..5 {
    for row in 0..7 {
      if pixel(tab, left + 3.0 * F64(column), top + 4.0 * F64(row)).r > 190 { return true }
    }
  }

  false
}

test "the dots ahead of the coin bend the way that it's leaned" {
  tab = open_game()
  expect not has_bright_mark(tab, 225.0, 578.0)
  tab.key_down("right")
  wait(250ms)
  expect has_bright_mark(tab, 225.0, 578.0)
}

test "Gran's pocket is drawn on the side of her snacks" {
  tab = open_game()
  expect is_hole(tab, 352.0, 463.0) and not is_hole(tab, 224.0, 463.0)
}

test "a coin at rest is still on the seat in the next show" {
  set_time_limit(3m)
  tab = open_game()
  expect not has_bright_mark(tab, 352.0, 555.0)
  bring_dime_to_rest(tab)
  wait(3s)
  expect tab.is_visible("Roll") and has_bright_mark(tab, 352.0, 555.0)
}

fn press_on_collar(tab: BrowserTab) { hold_at(tab, point(970.0, 297.7)) }

// Walt's sweater is orange, which a coin, its shadow and its dots are not.
fn is_sweater(tab: BrowserTab, x: F64, y: F64) -> Bool {
  color = pixel(tab, x, y)
  color.r > 180 and color.b < 70
}

test "a coin that's led to Walt's collar stops at his side, and so do its dots" {
  set_time_limit(3m)
  tab = open_game()
  press_on_collar(tab)
  wait(6.5s)
  expect has_bright_mark(tab, 895.0, 350.0)
  for _ in 0..6 {
    expect [938.0, 946.0, 954.0, 962.0].all(x => is_sweater(tab, x, 362.0))
    wait(250ms)
  }

  expect is_silver(tab, 912.0, 358.0)
}

test "a coin at Walt's side is partly hidden when he leans over it" {
  set_time_limit(3m)
  tab = open_game()
  wait(3s)
  press_on_collar(tab)
  wait(9.5s)
  expect is_silver(tab, 897.0, 360.0) and is_sweater(tab, 912.0, 358.0)
}

// An outline is too thin to cover a point and all of those that are 3 pixels from it.
fn is_sweater_or_outline(tab: BrowserTab, x: F64, y: F64) -> Bool {
  is_sweater(tab, x, y)
    or [-3.0, 3.0].any(off => is_sweater(tab, x + off, y) or is_sweater(tab, x, y + off))
}

// Which points of a grid over Walt's side pass a test, in each of the next seconds.
fn grid_by_second(passes: fn(F64, F64) -> Bool) -> List<Bool> {
  var seen = List<Bool>()
  for _ in 0..6 {
    wait(1s)
    for x in [904.0, 912.0, 920.0, 928.0] {
      for y in [350.0, 360.0, 370.0] { seen.push(passes(x, y)) }
    }
  }

  seen
}

test "only a thin line of a coin at the back covers Walt, whether it rolls, rattles or lies flat" {
  set_time_limit(3m)
  without = open_game()
  wait(6s)
  alone = grid_by_second((x, y) => is_sweater(without, x, y))
  without.close()

  tab = open_game()
  press_on_collar(tab)
  wait(6s)
  beside_coin = grid_by_second((x, y) => is_sweater_or_outline(tab, x, y))
  expect alone.count(is_his => is_his) > 20
  for index, is_his in alone { expect not is_his or beside_coin[index] }
}

// Walt is orange and cream, and a coin's face is silver. A coin's edge is darker than any of those.
fn is_dark(tab: BrowserTab, at: Point) -> Bool { pixel(tab, at.x, at.y).r < 170 }

// Whether the first dark pixel in each direction from the middle is about on this oval.
fn has_whole_outline(tab: BrowserTab, middle: Point, across: F64, down: F64) -> Bool {
  List.filled_by(16, step => direction(F64(step) * tau / 16.0)).all(way => {
    radius = 1.0 / point(way.x / across, way.y / down).length()
    path = List.filled_by(50, step => F64(step) / 2.0)
    path.first_where(length => is_dark(tab, middle + way * length)) is some(length)
      and (length - radius).abs() <= 3.0
  })
}

test "a coin that Walt leans over has its whole outline, with his sweater inside" {
  set_time_limit(3m)
  tab = open_game()
  wait(3s)
  press_on_collar(tab)
  wait(9.5s)
  expect has_whole_outline(tab, point(909.5, 358.0), 15.5, 17.0) and is_sweater(tab, 912.0, 358.0)
  wait(1s)
  expect has_whole_outline(tab, point(911.0, 371.0), 15.5, 11.5) and is_sweater(tab, 908.0, 376.0)
}

// Whether the coin goes behind Walt in this row of the picture, and if so, whether it's outlined.
fn is_outlined_in_row(tab: BrowserTab, y: F64) -> Bool? {
  xs = List.filled_by(30, step => 892.0 + F64(step))
  side = try xs.first_where(x => is_sweater(tab, x, y))
  if not [2.0, 3.0].all(back => pixel(tab, side - back, y).b > 180) { return none }
  List.filled_by(34, step => side - 1.0 + F64(step)).any(x => is_dark(tab, point(x, y)))
}

// In these seconds the coin rolls, rattles and lies flat, behind Walt's body and behind his arm.
test "wherever a coin goes behind Walt, its outline goes on through him" {
  set_time_limit(3m)
  tab = open_game()
  press_on_collar(tab)
  wait(6s)
  var seconds_hidden = 0
  for _ in 0..6 {
    wait(1s)
    rows = [348.0, 354.0, 360.0, 366.0, 372.0].filter_map(y => is_outlined_in_row(tab, y))
    expect not rows.has(false)
    if not rows.is_empty() { seconds_hidden += 1 }
  }

  expect seconds_hidden >= 5
}

// An outline has more red than green. The cloth, a shadow and a nickel don't.
test "a coin in plain view has no outline" {
  tab = open_game()
  expect is_silver(tab, 163.0, 547.0)
  for y in [545.0, 549.0, 553.0] {
    for x in 140..186 {
      color = pixel(tab, F64(x), y)
      expect color.r <= color.g
    }
  }
}

// How many of 20 pixels from here to the right are brown, which the cloth never is.
fn crumbs_at(tab: BrowserTab, x: F64, y: F64) -> Int {
  List.filled_by(20, step => pixel(tab, x + 3.0 * F64(step), y)).count(color => color.r > color.b)
}

test "Wednesday's crumbs are drawn along the front, and go with their show" {
  set_time_limit(3m)
  tab = open_game_on(:wednesday)
  expect text_of(tab, ".remark").starts_with("Crumbs! They slow")
  expect crumbs_at(tab, 580.0, 588.0) > 10 and crumbs_at(tab, 280.0, 600.0) == 0
  waste_coins(tab, 2)
  expect text_of(tab, ".dock h2").starts_with("Coin 3") and crumbs_at(tab, 580.0, 588.0) == 0
}

test "for the second before Walt moves, words and an arrow say where to" {
  set_time_limit(3m)
  tab = open_game_on(:friday)
  tab.press("space")
  var warnings = List<Text>()
  for _ in 0..20 {
    wait(250ms)
    words = text_of(tab, ".move")
    if words != "" {
      warnings.push(words)
      expect is_sweater(tab, 753.0, 375.0) and is_sweater(tab, 527.0, 385.0)
    }
  }

  expect warnings == List.filled(4, "Walt is moving right, to the third cushion.")
  expect is_sweater(tab, 753.0, 385.0) and not is_sweater(tab, 527.0, 385.0)
}

// How far down the picture the pale piping of the seat's front edge is.
fn front_edge(tab: BrowserTab, x: F64) -> F64 {
  rows = List.filled_by(30, step => 658.0 - 2.0 * F64(step))
  rows.first_where(y => pixel(tab, x, y).g > 180) else panic("there's no piping at {x}")
}

test "Walt's cushion sinks under him, and tips toward the snack that he leans for" {
  set_time_limit(3m)
  tab = open_game()
  expect front_edge(tab, 1030.0) > front_edge(tab, 510.0) + 18.0
  expect front_edge(tab, 940.0).is_near(front_edge(tab, 1120.0), 2.0)
  wait(4s)
  expect front_edge(tab, 940.0) > front_edge(tab, 1120.0) + 18.0
}

test "the bottom of Gran's valley is far darker than the same place on an empty cushion" {
  tab = open_game()
  expect 3 * pixel(tab, 275.0, 500.0).g < 2 * pixel(tab, 515.0, 475.0).g
}

// Where a row of the canvas has the gold of a crack's rim, or of a sign.
fn gold_in_row(tab: BrowserTab, y: F64) -> List<F64> {
  width = tab.bounding_box(css("canvas")).width.to_int_clamped()
  List.filled_by(width, x => F64(x)).filter(x => {
    color = pixel(tab, x, y)
    color.r > 200 and color.g > 160 and color.b < 120
  })
}

test "a sign points to a crack that's out of view on a phone, and a wide window has none" {
  set_time_limit(3m)
  tab = open_game()
  tab.resize(390, 800)
  hold_at(tab, point(200.0, 500.0))
  expect comes_to_say(tab, "The nickel went over the edge.")
  tab.pointer_up()
  wait(5s)
  expect seen(tab) == mondays_quiz and gold_in_row(tab, 362.0) == []

  // The sign is all at the left. Its arrow comes first, and isn't as tall as its letters.
  (middle, top) = (gold_in_row(tab, 427.0), gold_in_row(tab, 423.0))
  expect middle.size > 10 and middle[0] < 25.0 and middle.all(x => x < 85.0)
  expect top.first() is some(letter) and letter > middle[0] + 10.0

  tab.resize(1280, 900)
  wait(1s)
  crack = gold_in_row(tab, 533.0)
  expect not crack.is_empty() and crack.all(x => 375.0 < x < 415.0)
  expect gold_in_row(tab, 648.0) == []
}
