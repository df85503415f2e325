import test_tabs { css, open_tab, wait }

with test_tabs

test "the page opens on a green sofa" {
  tab = open_tab("/")
  wait(100ms)
  stage = tab.bounding_box(css("canvas"))
  color = tab.color_at(css("canvas"), stage.width * 0.45, stage.height * 0.4)
  expect color.g > color.r + 40
}
