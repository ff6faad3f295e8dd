// Gestures that are slight, that are interrupted, or that overlap.
import test_tabs { css, wait }
import ./helpers/colors { color_at, is_sea }
import ./helpers/measures { furthest_lift }
import ./helpers/tabs { canvas, open_desk, open_touch_screen, point_at, pull, saved_desk, shares }

with test_tabs

// The board's left side is at 260 pixels, and its middle is 377 down.
test "a second finger can't move a flap or drop it, and a canceled touch lets go" {
  set_time_limit(2m)
  tab = open_touch_screen(1280, 780)
  tab.finger_down(canvas(), 260.0, 377.0)
  tab.finger_move(canvas(), 360.0, 377.0)
  wait(300ms)
  tab.finger_down(canvas(), 700.0, 377.0, finger: 2)
  tab.finger_move(canvas(), 900.0, 377.0, finger: 2)
  tab.finger_up(finger: 2)
  wait(300ms)
  expect is_sea(color_at(tab, at(35.0, 271.0))) and not is_sea(color_at(tab, at(120.0, 271.0)))
  expect tab.count(css(".is-holding")) == 1

  tab.cancel_touch()
  expect tab.count(css(".is-holding")) == 0
  tab.finger_down(canvas(), 340.0, 377.0)
  tab.finger_move(canvas(), 560.0, 377.0)
  wait(300ms)
  expect is_sea(color_at(tab, at(120.0, 271.0)))
}

test "a twitch of the mouse at a flap's fold peels only a little" {
  set_time_limit(2m)
  tab = open_desk()
  before = saved_desk(tab)
  tab.point_at(canvas(), 398.0, 121.0)
  tab.pointer_down()
  tab.point_at(canvas(), 398.0, 119.0)
  wait(500ms)
  tab.screenshot("twitch")
  tab.pointer_up()
  expect furthest_lift(before, saved_desk(tab)) <= 4.0
  expect tab.has_text(css(".remark"), "still attached")
}

test "a slip of a finger at a flap's fold peels only a little" {
  set_time_limit(2m)
  tab = open_touch_screen(390, 800)
  before = saved_desk(tab)
  tab.finger_down(canvas(), 84.0, 271.0)
  tab.finger_move(canvas(), 84.0, 267.0)
  tab.finger_up()
  expect furthest_lift(before, saved_desk(tab)) <= 8.0
  expect tab.has_text(css(".remark"), "still attached")
}

test "changing tools in the middle of a pull drops the flap where it is" {
  set_time_limit(2m)
  tab = open_desk()
  pull(tab, at(0.0, 271.0), at(150.0, 271.0), 5)
  before = shares(tab)
  tab.press("s")
  point_at(tab, at(600.0, 271.0))
  wait(200ms)
  tab.pointer_up()
  expect shares(tab) == before and tab.count(css(".is-holding")) == 0
}

test "resizing the window in the middle of a pull doesn't yank the flap" {
  set_time_limit(2m)
  tab = open_desk()
  pull(tab, at(0.0, 271.0), at(150.0, 271.0), 5)
  before = shares(tab)
  tab.resize(800, 600)
  wait(100ms)
  tab.point_at(canvas(), 700.0, 300.0)
  wait(200ms)
  expect shares(tab) == before and tab.count(css(".is-holding")) == 0
}

// This leaves the same part of the desk in view, at three quarters of the size.
test "a resize that keeps the desk's shape doesn't yank the flap" {
  set_time_limit(2m)
  tab = open_desk()
  pull(tab, at(0.0, 271.0), at(150.0, 271.0), 5)
  before = shares(tab)
  tab.resize(960, 630)
  point_at(tab, at(151.0, 271.0))
  wait(200ms)
  expect shares(tab) == before
}

// The second of these keeps the desk's scale, and the last two keep its shape.
test "after any resize the pointer peels nothing until it's pressed again" {
  set_time_limit(2m)
  (width, height) = each((700, 900), (1200, 780), (960, 630), (1600, 930))
  tab = open_desk()
  pull(tab, at(0.0, 271.0), at(150.0, 271.0), 3)
  before = shares(tab)
  tab.resize(width, height)
  tab.point_at(canvas(), F64(width) - 10.0, 377.0)
  tab.pointer_up()
  wait(200ms)
  expect shares(tab) == before and tab.count(css(".is-holding")) == 0
}

test "a resize that opens the keys' hand gives it back to the mouse" {
  set_time_limit(2m)
  tab = open_desk()
  for key in ["tab", "s", "space"] { tab.press(key) }
  tab.resize(1200, 780)
  wait(100ms)
  tab.point_at(canvas(), 100.0, 300.0)
  wait(100ms)
  expect tab.count(css(".is-holding")) == 0 and tab.color_at(canvas(), 100.0, 300.0).a == 255
}

test "the right button does nothing" {
  set_time_limit(2m)
  tab = open_desk()
  dry = color_at(tab, at(380.0, 284.0))
  tab.press("s")
  tab.right_click(canvas())
  tab.press("f")
  wait(100ms)
  expect color_at(tab, at(380.0, 284.0)) == dry
}

test "going to another tab lets go" {
  set_time_limit(2m)
  tab = open_desk()
  pull(tab, at(0.0, 271.0), at(100.0, 271.0), 2)
  expect tab.count(css(".is-holding")) == 1
  tab.hide()
  tab.show()
  expect tab.count(css(".is-holding")) == 0
}
