import test_tabs { css, open_tab }

test "the plaza lies between the sea and the sand" with test_tabs {
  tab = open_tab("/")
  sea = tab.color_at(css(".stage"), 640.0, 5.0)
  sand = tab.color_at(css(".stage"), 640.0, 795.0)
  expect sea.b > sea.r and sand.r > sand.b
}
