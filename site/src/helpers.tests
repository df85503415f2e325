// The steps that page tests share.
import test_tabs { BrowserTab, TestColor, becomes_true, css, open_tab, wait }

// Opens the game in a window where one pixel of the canvas is one unit of the scene.
pub fn open_game() -> BrowserTab {
  tab = open_tab("/")
  tab.set_frame_rate(4)
  tab.resize(1280, 900)
  spare = tab.bounding_box(css("canvas")).height - 740.0
  tab.resize(1280, 900 - spare.to_int_clamped())
  wait(1s)
  tab
}

pub fn text_of(tab: BrowserTab, selector: Str) -> Text { tab.texts(css(selector)).join("|") }

pub fn pixel(tab: BrowserTab, x: F64, y: F64) -> TestColor { tab.color_at(css("canvas"), x, y) }

pub fn comes_to_say(tab: BrowserTab, words: Str) -> Bool {
  becomes_true(15s, () => text_of(tab, ".remark").starts_with(words))
}

// Leads the first coin along the front of the seat, and then up into the middle crack.
pub fn lead_into_crack(tab: BrowserTab) {
  tab.point_at(css("canvas"), 900.0, 570.0)
  tab.pointer_down()
  wait(3.5s)
  tab.point_at(css("canvas"), 640.0, 450.0)
  wait(2s)
  tab.pointer_up()
}

// Rolls coins straight off the front, and waits each time for the next show.
pub fn waste_coins(tab: BrowserTab, count: Int) {
  for _ in 0..count {
    tab.point_at(css("canvas"), 640.0, 735.0)
    tab.pointer_down()
    wait(5.5s)
    tab.pointer_up()
  }
}
