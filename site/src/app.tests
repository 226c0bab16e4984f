import test_tabs { css, open_tab }

with test_tabs

test "the tray has lines of pale lead on dark iron" {
  tab = open_tab("/")
  expect tab.color_at(css("#tray"), 384.0, 480.0).g < 40
  expect tab.color_at(css("#tray"), 110.0, 170.0).g > 60
}
