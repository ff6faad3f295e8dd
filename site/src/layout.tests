// How the bars, the buttons and the scraps fit into windows of different sizes.
import test_tabs { BoundingBox, BrowserTab, TestColor, css, wait }
import ./helpers/tabs {
  canvas, open_desk, open_touch_screen, peel_band, press_at, shares, soak_band,
}
import ./rules/camera
import ./rules/remark { Remark }
import ./rules/vector { at }

with test_tabs

test "the controls fit a phone, whichever way it's held" {
  set_time_limit(2m)
  (width, height) = each((360, 740), (740, 360))
  tab = open_touch_screen(width, height)
  boxes = tab.bounding_boxes(css("h1, header ol, .remark, footer button"))
  expect boxes.size == 8
  for i, box in boxes {
    expect box.x >= 0.0 and box.x + box.width <= F64(width)
    expect box.y >= 0.0 and box.y + box.height <= F64(height)
    expect not boxes[..i].any(other => other.overlaps(box))
  }
}

test "the buttons can be reached on half of a phone's screen" {
  set_time_limit(2m)
  tab = open_touch_screen(412, 400)
  expect tab.bounding_boxes(css("footer button")).all(box => box.y + box.height <= 400.0)
}

fn is_inside(box: BoundingBox, outer: BoundingBox) -> Bool {
  outer.x <= box.x <= outer.x + outer.width - box.width
    and outer.y <= box.y <= outer.y + outer.height - box.height
}

// The sizes are on both sides of each change of layout.
test "everything fits in its bar in any window, with a full ledger and the longest remark" {
  set_time_limit(5m)
  tab = open_desk()
  soak_band(tab)
  for _ in 0..6 { peel_band(tab) }
  press_at(tab, at(-100.0, 0.0))
  tab.pointer_up()
  longest = Remark.all.max_by(remark => remark.text.char_count()) else panic("there are remarks")
  expect shares(tab).size == 7 and tab.has_text(css(".remark"), longest.text)
  for width in [320, 359, 360, 419, 420, 439, 440, 639, 640, 759, 760, 959, 960, 1179, 1180] {
    for height in [320, 499, 500] {
      tab.resize(width, height)
      for (bar, parts) in [("header", "h1, header li"), ("footer", ".remark, footer button")] {
        (outer, boxes) = (tab.bounding_box(css(bar)), tab.bounding_boxes(css(parts)))
        for i, box in boxes {
          expect is_inside(box, outer) and not boxes[..i].any(other => other.overlaps(box))
        }
      }
    }
  }
}

// The bars' heights are written both in the styles and in the camera.
test "the part of the desk that scraps are kept in is clear of the bars" {
  set_time_limit(2m)
  tab = open_desk()
  for (width, height) in [(760, 500), (759, 500), (760, 499), (640, 499), (639, 499), (360, 499)] {
    tab.resize(width, height)
    fit = camera.fitted_to(F64(width), F64(height))
    (header, footer) = (tab.bounding_box(css("header")), tab.bounding_box(css("footer")))
    expect (fit.origin + fit.in_view.low * fit.scale).y.is_near(header.y + header.height, 0.01)
    expect (fit.origin + fit.in_view.high * fit.scale).y.is_near(footer.y, 0.01)
  }
}

// Some points above and below the board, in a window of 390 by 800.
fn desk_colors(tab: BrowserTab) -> List<TestColor> {
  rows = [150.0, 190.0, 230.0, 560.0, 600.0, 640.0]
  rows.flat_map(y => List.filled_by(19, i => tab.color_at(canvas(), 15.0 + 20.0 * F64(i), y)))
}

test "scraps go back to their places when a phone is turned back, with a reload between" {
  set_time_limit(5m)
  tab = open_touch_screen(390, 800)
  wait(3s)
  before = desk_colors(tab)
  expect before.any(color => color.a == 255)
  tab.resize(800, 390)
  wait(3s)
  tab.reload()
  tab.resize(390, 800)
  wait(3s)
  expect desk_colors(tab) == before
}
