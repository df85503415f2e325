import test_tabs { BrowserTab, css }
import ./helpers { open_game }

with test_tabs

// Whether all of this part of the dock is below the picture and inside the window.
fn shows_whole(tab: BrowserTab, selector: Str, width: Int, height: Int) -> Bool {
  (stage, part) = (tab.bounding_box(css(".stage")), tab.bounding_box(css(selector)))
  part.y >= stage.y + stage.height
    and part.y + part.height <= F64(height)
    and part.x + part.width <= F64(width)
}

test "the sofa's remark can be read in a small window" {
  tab = open_game()
  tab.resize(640, 500)
  expect shows_whole(tab, ".commentary", 640, 500)
}
