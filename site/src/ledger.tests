import test_tabs { becomes_true, css, role, wait }
import ./helpers { color_at, open_desk, peel_band, point_at, soak_band }

with test_tabs

test "digging to the bottom finds every leaf and wakes the sun, and a new board starts over" {
  set_time_limit(5m)
  tab = open_desk()
  expect tab.count(css(".toast")) == 0
  soak_band(tab)
  for _ in 0..6 { peel_band(tab) }
  point_at(tab, 380.0, 0.0)
  wait(100ms)
  expect tab.count(role(:img, "Not found yet")) == 0
  expect tab.texts(css(".title"))[3..] == ["Star atlas", "Geometry", "Labyrinth", "Gilded board"]
  expect becomes_true(10s, () => tab.is_visible("You’ve found the gilded board."))
  expect becomes_true(10s, () => tab.is_visible("After all those centuries, the sun is awake."))
  eye = color_at(tab, 355.0, 256.0)
  expect eye.b > eye.r

  tab.reload()
  wait(100ms)
  expect tab.count(role(:img, "Not found yet")) == 0 and tab.count(css(".toast")) == 0

  tab.click("New board")
  tab.click("Begin")
  wait(200ms)
  expect tab.count(role(:img, "Not found yet")) == 4
  expect not tab.is_visible("You’ve found the almanac.")
}
