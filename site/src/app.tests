import test_tabs { css, open_blank_tab, wait }

with test_tabs

test "the board lies in the middle of the desk, with its cream page on top" {
  tab = open_blank_tab()
  tab.resize(1280, 780)
  tab.visit("/")
  wait(100ms)
  margin = tab.color_at(css("#desk"), 640.0, 112.0)
  expect margin.r > 190 and margin.g > 170 and margin.b > 130
  expect tab.color_at(css("#desk"), 100.0, 380.0).a == 0
}
