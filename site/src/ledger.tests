import test_tabs { BrowserTab, css, role, wait }
import ./helpers { color_at, open_desk, point_at }

with test_tabs

// Soaks a wide band from the left side to past the sun, and peels a strip of each page along it.
fn dig_to_the_sun(tab: BrowserTab) {
  tab.click("Sponge")
  tab.set_frame_rate(10)
  for y in [180.0, 360.0, 240.0, 300.0] {
    point_at(tab, 70.0, y)
    tab.pointer_down()
    for x in 70..=490 by 60 {
      point_at(tab, F64(x), y)
      wait(200ms)
    }

    tab.pointer_up()
  }

  tab.click("Fingers")
  for _ in 0..6 {
    point_at(tab, -10.0, 270.0)
    tab.pointer_down()
    point_at(tab, 1010.0, 270.0)
    tab.pointer_up()
  }
}

test "digging to the bottom finds every leaf and wakes the sun, and a new board starts over" {
  set_time_limit(5m)
  tab = open_desk()
  expect tab.count(css(".toast")) == 0
  dig_to_the_sun(tab)
  point_at(tab, 380.0, 0.0)
  wait(100ms)
  expect tab.count(role(:img, "Not found yet")) == 0
  expect tab.texts(css(".title"))[3..] == ["Star atlas", "Geometry", "Labyrinth", "Gilded board"]
  expect tab.is_visible("You’ve found the gilded board.")
  expect tab.is_visible("After all those centuries, the sun is awake.")
  eye = color_at(tab, 355.0, 256.0)
  expect eye.b > eye.r

  tab.click("New board")
  tab.click("Begin")
  wait(200ms)
  expect tab.count(role(:img, "Not found yet")) == 4
  expect not tab.is_visible("You’ve found the almanac.")
}
