import test_tabs { css, open_tab, wait }

with test_tabs

test "the waterfront glows pink on the left and green on the right" {
  tab = open_tab("/")
  wait(100ms)
  left = tab.color_at(css("#stage"), 130.0, 118.0)
  right = tab.color_at(css("#stage"), 1150.0, 125.0)
  expect left.r > left.g + 30 and right.g > right.r + 30
}

test "the pool catches the same two colors" {
  tab = open_tab("/")
  wait(100ms)
  left = tab.color_at(css("#stage"), 595.0, 138.0)
  right = tab.color_at(css("#stage"), 685.0, 138.0)
  expect left.r > left.g + 50 and right.g > right.r + 50
}
