// Which board is begun, and gestures that are interrupted or that overlap.
import test_tabs { BoundingBox, BrowserTab, TestColor, css, open_blank_tab, wait }
import ./helpers/colors { color_at, difference, is_sea }
import ./helpers/measures { furthest_lift }
import ./helpers/tabs {
  canvas, notices, open_desk, open_touch_screen, peel_band, point_at, press_at, pull, saved_desk,
  shares, soak_band,
}
import ./rules/camera
import ./rules/remark { Remark }

with test_tabs

// The board's left side is at 260 pixels, and its middle is 377 down.
test "a second finger can't move a flap or drop it, and a canceled touch lets go" {
  set_time_limit(2m)
  tab = open_touch_screen(1280, 780)
  tab.finger_down(canvas(), 260.0, 377.0)
  tab.finger_move(canvas(), 360.0, 377.0)
  wait(300ms)
  tab.finger_down(canvas(), 700.0, 377.0, finger: 2)
  tab.finger_move(canvas(), 900.0, 377.0, finger: 2)
  tab.finger_up(finger: 2)
  wait(300ms)
  expect is_sea(color_at(tab, at(35.0, 271.0))) and not is_sea(color_at(tab, at(120.0, 271.0)))
  expect tab.count(css(".is-holding")) == 1

  tab.cancel_touch()
  expect tab.count(css(".is-holding")) == 0
  tab.finger_down(canvas(), 340.0, 377.0)
  tab.finger_move(canvas(), 560.0, 377.0)
  wait(300ms)
  expect is_sea(color_at(tab, at(120.0, 271.0)))
}

test "a twitch of the mouse at a flap's fold peels only a little" {
  set_time_limit(2m)
  tab = open_desk()
  before = saved_desk(tab)
  tab.point_at(canvas(), 398.0, 121.0)
  tab.pointer_down()
  tab.point_at(canvas(), 398.0, 119.0)
  wait(500ms)
  tab.screenshot("twitch")
  tab.pointer_up()
  expect furthest_lift(before, saved_desk(tab)) <= 4.0
  expect tab.has_text(css(".remark"), "still attached")
}

test "a slip of a finger at a flap's fold peels only a little" {
  set_time_limit(2m)
  tab = open_touch_screen(390, 800)
  before = saved_desk(tab)
  tab.finger_down(canvas(), 84.0, 271.0)
  tab.finger_move(canvas(), 84.0, 267.0)
  tab.finger_up()
  expect furthest_lift(before, saved_desk(tab)) <= 8.0
  expect tab.has_text(css(".remark"), "still attached")
}

test "changing tools in the middle of a pull drops the flap where it is" {
  set_time_limit(2m)
  tab = open_desk()
  pull(tab, at(0.0, 271.0), at(150.0, 271.0), 5)
  before = shares(tab)
  tab.press("s")
  point_at(tab, at(600.0, 271.0))
  wait(200ms)
  tab.pointer_up()
  expect shares(tab) == before and tab.count(css(".is-holding")) == 0
}

test "resizing the window in the middle of a pull doesn't yank the flap" {
  set_time_limit(2m)
  tab = open_desk()
  pull(tab, at(0.0, 271.0), at(150.0, 271.0), 5)
  before = shares(tab)
  tab.resize(800, 600)
  wait(100ms)
  tab.point_at(canvas(), 700.0, 300.0)
  wait(200ms)
  expect shares(tab) == before and tab.count(css(".is-holding")) == 0
}

// This leaves the same part of the desk in view, at three quarters of the size.
test "a resize that keeps the desk's shape doesn't yank the flap" {
  set_time_limit(2m)
  tab = open_desk()
  pull(tab, at(0.0, 271.0), at(150.0, 271.0), 5)
  before = shares(tab)
  tab.resize(960, 630)
  point_at(tab, at(151.0, 271.0))
  wait(200ms)
  expect shares(tab) == before
}

// The second of these keeps the desk's scale, and the last two keep its shape.
test "after any resize the pointer peels nothing until it's pressed again" {
  set_time_limit(2m)
  (width, height) = each((700, 900), (1200, 780), (960, 630), (1600, 930))
  tab = open_desk()
  pull(tab, at(0.0, 271.0), at(150.0, 271.0), 3)
  before = shares(tab)
  tab.resize(width, height)
  tab.point_at(canvas(), F64(width) - 10.0, 377.0)
  tab.pointer_up()
  wait(200ms)
  expect shares(tab) == before and tab.count(css(".is-holding")) == 0
}

test "a resize that opens the keys' hand gives it back to the mouse" {
  set_time_limit(2m)
  tab = open_desk()
  for key in ["tab", "s", "space"] { tab.press(key) }
  tab.resize(1200, 780)
  wait(100ms)
  tab.point_at(canvas(), 100.0, 300.0)
  wait(100ms)
  expect tab.count(css(".is-holding")) == 0 and tab.color_at(canvas(), 100.0, 300.0).a == 255
}

test "the controls fit a phone, whichever way it's held" {
  set_time_limit(2m)
  (width, height) = each((360, 740), (740, 360))
  tab = open_touch_screen(width, height)
  boxes = tab.bounding_boxes(css("h1, header ol, .remark, footer button"))
  expect boxes.size == 8
  for i, box in boxes {
    expect box.x >= 0.0 and box.x + box.width <= F64(width)
    expect box.y >= 0.0 and box.y + box.height <= F64(height)
    expect not boxes[..i].any(other => other.overlaps(box))
  }
}

test "the buttons can be reached on half of a phone's screen" {
  set_time_limit(2m)
  tab = open_touch_screen(412, 400)
  expect tab.bounding_boxes(css("footer button")).all(box => box.y + box.height <= 400.0)
}

fn is_inside(box: BoundingBox, outer: BoundingBox) -> Bool {
  outer.x <= box.x <= outer.x + outer.width - box.width
    and outer.y <= box.y <= outer.y + outer.height - box.height
}

// The sizes are on both sides of each change of layout.
test "everything fits in its bar in any window, with a full ledger and the longest remark" {
  set_time_limit(5m)
  tab = open_desk()
  soak_band(tab)
  for _ in 0..6 { peel_band(tab) }
  press_at(tab, at(-100.0, 0.0))
  tab.pointer_up()
  longest = Remark.all.max_by(remark => remark.text.char_count()) else panic("there are remarks")
  expect shares(tab).size == 7 and tab.has_text(css(".remark"), longest.text)
  for width in [320, 359, 360, 419, 420, 439, 440, 639, 640, 759, 760, 959, 960, 1179, 1180] {
    for height in [320, 499, 500] {
      tab.resize(width, height)
      for (bar, parts) in [("header", "h1, header li"), ("footer", ".remark, footer button")] {
        (outer, boxes) = (tab.bounding_box(css(bar)), tab.bounding_boxes(css(parts)))
        for i, box in boxes {
          expect is_inside(box, outer) and not boxes[..i].any(other => other.overlaps(box))
        }
      }
    }
  }
}

// The bars' heights are written both in the styles and in the camera.
test "the part of the desk that scraps are kept in is clear of the bars" {
  set_time_limit(2m)
  tab = open_desk()
  for (width, height) in [(760, 500), (759, 500), (760, 499), (640, 499), (639, 499), (360, 499)] {
    tab.resize(width, height)
    fit = camera.fitted_to(F64(width), F64(height))
    (header, footer) = (tab.bounding_box(css("header")), tab.bounding_box(css("footer")))
    expect (fit.origin + fit.in_view.low * fit.scale).y.is_near(header.y + header.height, 0.01)
    expect (fit.origin + fit.in_view.high * fit.scale).y.is_near(footer.y, 0.01)
  }
}

test "an address with a nonsense board number still gives a board" {
  set_time_limit(2m)
  tab = open_blank_tab()
  tab.visit("/?board=-3")
  expect tab.texts(css(".title")).size == 3
}

test "an address begins the lowest board, or the highest" {
  set_time_limit(2m)
  seed = each(u32(0), 4_294_967_295)
  tab = open_desk(address: "/?board={seed}")
  expect saved_desk(tab).paste.seed == seed and notices(tab).is_empty()
}

test "an address past the highest board, or with a fraction, begins one at random" {
  set_time_limit(2m)
  address = "/?board={each("4294967296", "7.5")}"
  (tab, other) = (open_desk(address: address), open_desk(address: address, browser: "another"))
  expect saved_desk(tab).paste.seed != saved_desk(other).paste.seed
  expect notices(tab).is_empty() and notices(other).is_empty()
}

test "the right button does nothing" {
  set_time_limit(2m)
  tab = open_desk()
  dry = color_at(tab, at(380.0, 284.0))
  tab.press("s")
  tab.right_click(canvas())
  tab.press("f")
  wait(100ms)
  expect color_at(tab, at(380.0, 284.0)) == dry
}

test "going to another tab lets go" {
  set_time_limit(2m)
  tab = open_desk()
  pull(tab, at(0.0, 271.0), at(100.0, 271.0), 2)
  expect tab.count(css(".is-holding")) == 1
  tab.hide()
  tab.show()
  expect tab.count(css(".is-holding")) == 0
}

// The colors along a line of the herbal's writing.
fn writing_on(tab: BrowserTab) -> List<TestColor> {
  List.filled_by(200, i => color_at(tab, at(100.0 + F64(i), 274.0)))
}

// The parchment's grain varies too, but only ink makes this much difference.
fn is_other_writing(first: [TestColor], second: [TestColor]) -> Bool {
  List.filled_by(first.size, i => difference(first[i], second[i])).count(gap => gap > 60) > 20
}

test "an address repeats its board, and another board has other writing and tears otherwise" {
  set_time_limit(2m)
  tab = open_desk()
  (writing, before) = (writing_on(tab), shares(tab))
  elsewhere = open_desk(browser: "another")
  expect writing_on(elsewhere) == writing and shares(elsewhere) == before

  tab.visit("/?board=3")
  tab.click("Begin")
  wait(200ms)
  expect is_other_writing(writing_on(tab), writing) and shares(tab) != before
}

test "a first visit and the button each begin a board that wasn't seen before" {
  set_time_limit(2m)
  tab = open_desk(address: "/")
  first = writing_on(tab)
  second = writing_on(open_desk(address: "/", browser: "another"))
  tab.click("New board")
  tab.click("Begin")
  wait(200ms)
  third = writing_on(tab)
  expect is_other_writing(first, second)
  expect is_other_writing(first, third) and is_other_writing(second, third)
}

// Some points above and below the board, in a window of 390 by 800.
fn desk_colors(tab: BrowserTab) -> List<TestColor> {
  rows = [150.0, 190.0, 230.0, 560.0, 600.0, 640.0]
  rows.flat_map(y => List.filled_by(19, i => tab.color_at(canvas(), 15.0 + 20.0 * F64(i), y)))
}

test "scraps go back to their places when a phone is turned back, with a reload between" {
  set_time_limit(5m)
  tab = open_touch_screen(390, 800)
  wait(3s)
  before = desk_colors(tab)
  expect before.any(color => color.a == 255)
  tab.resize(800, 390)
  wait(3s)
  tab.reload()
  tab.resize(390, 800)
  wait(3s)
  expect desk_colors(tab) == before
}
