// What's laid over the picture: the hint, the goal, the warning of a move and "Take it back".
import test_tabs { BoundingBox, BrowserTab, becomes_true, css }
import ./helpers { drop_coin, open_game, open_game_on, pixel_for, text_of, waste_coins }
import ./picture/camera { Frame, on_seat, project }
import ./picture/coins { rolling_face }
import ./rules/evening { Evening }
import ./rules/forecast { Forecast }
import ./rules/plane { Point, point }
import ./rules/rule_helpers { waited }

with test_tabs

test "the first screen says how to play, until the first roll" {
  tab = open_game()
  expect tab.is_visible(css(".hint"))
  tab.press("space")
  expect not tab.is_visible(css(".hint"))
}

// Whether the hint is all inside the picture, and clear of the goal.
fn is_hint_whole(tab: BrowserTab) -> Bool {
  (hint, stage) = (tab.bounding_box(css(".hint")), tab.bounding_box(css(".stage")))
  stage.x <= hint.x <= stage.x + stage.width - hint.width
    and stage.y <= hint.y <= stage.y + stage.height - hint.height
    and not hint.overlaps(tab.bounding_box(css(".goal")))
    and not tab.overflows_horizontally(css(".hint"))
}

// The part of the window that shows these points of the scene, with room for a dot at each.
fn box_around(tab: BrowserTab, evening: Evening, points: [Point]) -> BoundingBox {
  (xs, ys) = (points.map(at => at.x).sorted(), points.map(at => at.y).sorted())
  from = pixel_for(tab, evening, point(xs[0] - 4.0, ys[0] - 4.0))
  to = pixel_for(tab, evening, point(xs[xs.size - 1] + 4.0, ys[ys.size - 1] + 4.0))
  canvas = tab.bounding_box(css("canvas"))
  BoundingBox {
    x: canvas.x + from.x,
    y: canvas.y + from.y,
    width: to.x - from.x,
    height: to.y - from.y,
  }
}

test "on a small phone, the hint is whole and clear of each coin, its dots and the crack" {
  set_time_limit(3m)
  (width, height) = each((375, 553), (360, 560), (320, 568), (320, 480), (568, 320))
  tab = open_game()
  tab.resize(width, height)
  var evening = waited(Evening(:monday), 1)
  seat = copy evening.sofa.seat
  for choice in 0..3 {
    tab.click(evening.choices()[choice].title)
    evening.choose(choice)
    coin = evening.upright_coin() else panic("there's no coin on the mark")
    dots = Forecast(evening.sofa, coin, 0.0).dots.map(dot => on_seat(seat, dot.at))
    crack = [point(156.4, 44.0), point(163.6, 92.0)].map(at => on_seat(seat, at))
    expect is_hint_whole(tab)
    for part in [rolling_face(seat, coin).rim(), dots, crack] {
      expect not tab.bounding_box(css(".hint")).overlaps(box_around(tab, evening, part))
    }
  }

  tab.click(css("canvas"))
  expect tab.is_visible("Lean left") and not tab.is_visible(css(".hint"))
}

// The windows in which something lies over the seat, from its back to its sunken front edge, or in
// which a check fails. The sizes include each side of the style sheet's breaks.
fn windows_that_fail(tab: BrowserTab, check: fn() -> Bool) -> List<(Int, Int)> {
  var failed = List<(Int, Int)>()
  for width in [320, 375, 430, 568, 600, 601, 720, 721, 860, 861, 1280] {
    for height in [320, 400, 480, 481, 560, 640, 641, 720, 761, 810, 860, 1000] {
      if width < 568 and height < 480 { continue }
      tab.resize(width, height)
      seat = box_around(tab, Evening(:monday), [point(0.0, 356.0), point(1280.0, 636.0)])
      covers = tab.bounding_boxes(css(".stage :is(p, button)"))
      if covers.any(cover => cover.overlaps(seat)) or not check() { failed.push((width, height)) }
    }
  }

  failed
}

test "the hint is whole, and nothing covers the seat, in any window" {
  set_time_limit(5m)
  tab = open_game()

  // The warning about savings makes the picture smaller still.
  if each(false, true) { tab.store(:local, "hoard", "spoiled") }
  expect windows_that_fail(tab, () => is_hint_whole(tab)) == []
}

test "nor does anything cover the seat when a move is announced during an offer" {
  set_time_limit(5m)
  tab = open_game_on(:friday)
  waste_coins(tab, 1)
  expect becomes_true(15s, () => text_of(tab, ".move").starts_with("Pip"))
  expect windows_that_fail(tab, () => tab.count(css(".move, .take-back")) == 2) == []
}

test "Take it back is clear of the seat and of the notices, on a screen of any shape" {
  set_time_limit(3m)
  tab = open_game_on(:friday)
  drop_coin(tab, "quarter")
  expect becomes_true(15s, () => text_of(tab, ".move").starts_with("Pip"))
  for (width, height) in [(320, 480), (390, 800), (568, 320), (601, 320), (844, 390), (1280, 900)] {
    tab.resize(width, height)
    (button, canvas) = (tab.bounding_box("Take it back"), tab.bounding_box(css("canvas")))
    frame = Frame(point(canvas.width, canvas.height), 0.0)
    foot = frame.to_scene(point(0.0, button.y + button.height - canvas.y))
    expect foot.y < project(point(0.0, 0.0), 0.0).y
    expect button.height >= 44.0 and button.x + button.width <= F64(width)
    expect tab.bounding_boxes(css(".notices p")).all(notice => not notice.overlaps(button))
  }
}
