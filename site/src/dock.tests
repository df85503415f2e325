import test_tabs { BrowserTab, css }
import ./helpers { open_game, open_game_on }
import ./rules/day { Day }

with test_tabs

// Whether all of this part of the dock is below the picture and inside the window.
fn shows_whole(tab: BrowserTab, selector: Str, width: Int, height: Int) -> Bool {
  (stage, part) = (tab.bounding_box(css(".stage")), tab.bounding_box(css(selector)))
  part.y >= stage.y + stage.height
    and part.y + part.height <= F64(height)
    and part.x + part.width <= F64(width)
}

test "the sofa's remark can be read in a small window" {
  tab = open_game()
  tab.resize(640, 500)
  expect shows_whole(tab, ".commentary", 640, 500)
}

// The sizes include each side of the style sheet's breaks. The first remark is the longest.
test "the dock shows whole in a window of any shape" {
  set_time_limit(3m)
  tab = open_game()
  var cut_off = List<(Int, Int)>()
  for width in [320, 360, 480, 568, 600, 601, 720, 721, 800, 860, 861, 1024, 1025, 1280] {
    for height in [320, 480, 481, 600, 900] {
      tab.resize(width, height)
      if not [".commentary", ".buttons"].all(part => shows_whole(tab, part, width, height)) {
        cut_off.push((width, height))
      }
    }
  }

  expect cut_off == []
}

test "every later day's dock shows whole on the smallest phone, either way up" {
  set_time_limit(3m)
  tab = open_game_on(Day.all[each(1..7)])
  for (width, height) in [(320, 480), (568, 320)] {
    tab.resize(width, height)
    expect [".commentary", ".buttons"].all(part => shows_whole(tab, part, width, height))
    expect not tab.bounding_box(css(".remark")).overlaps(tab.bounding_box(css(".buttons")))
  }
}
