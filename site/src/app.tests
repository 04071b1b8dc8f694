import test_tabs { css, open_tab, wait }

with test_tabs

test "the inner bow is drawn, with its green at the middle of the band" {
  tab = open_tab("/")
  wait(100ms)
  color = tab.color_at(css(".sky"), 187.0, 428.0)
  expect color.g > color.r + 50 and color.g > color.b + 50
}
