import test_tabs { css }
import ./helpers/colors { color_at, is_sea }
import ./helpers/tabs { canvas, hold_key, open_desk, point_at }

with test_tabs

test "the hand starts on the loose corner, and the keys alone can pull it" {
  set_time_limit(2m)
  tab = open_desk()
  expect not tab.is_visible(css("#keys"))
  tab.press("tab")
  expect tab.is_focused(canvas()) and tab.is_visible(css("#keys"))
  expect not is_sea(color_at(tab, at(228.0, 89.0)))
  tab.press("space")
  expect tab.has_text(css(".remark"), "Pull slowly")

  // A mouse that's knocked meanwhile doesn't snatch the flap.
  point_at(tab, at(700.0, 500.0))
  hold_key(tab, "right", 1200ms)
  tab.press("space")
  expect is_sea(color_at(tab, at(228.0, 89.0))) and tab.has_text(css(".remark"), "still attached")
}

test "leaving the board lets go, and S and F change the tool" {
  set_time_limit(2m)
  tab = open_desk()
  tab.press("tab")
  tab.press("space")
  tab.press("tab")
  expect tab.has_text(css(".remark"), "still attached")
  tab.press("s")
  expect tab.attribute("Sponge", "aria-pressed") == "true"
  tab.press("f")
  expect tab.attribute("Sponge", "aria-pressed") == "false"
}
