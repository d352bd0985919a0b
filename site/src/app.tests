import test_tabs { css, open_tab, wait }

test "the map shows a meadow under a sky" with test_tabs {
  tab = open_tab("/")
  wait(100ms)
  sky = tab.color_at(css(".map canvas:first-child"), 5.0, 5.0)
  grass = tab.color_at(css(".map canvas:first-child"), 5.0, 300.0)
  expect sky.b > sky.g and grass.g > grass.b
}
