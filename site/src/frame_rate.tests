// A slow device draws fewer frames, but what the hand does there should come out the same.
import test_tabs { BrowserTab, css, wait }
import ./helpers { color_at, is_sea, open_desk, point_at }

with test_tabs

// Pulls for three seconds at 250 units a second, and doesn't let go. Every `wait` ends with a
// frame, so the pointer moves just once for each.
fn pull_slowly(frame_rate: Int) -> BrowserTab {
  tab = open_desk()
  tab.set_frame_rate(frame_rate)
  point_at(tab, 0.0, 271.0)
  tab.pointer_down()
  for frame in 1..=3 * frame_rate {
    point_at(tab, 250.0 * F64(frame) / F64(frame_rate), 271.0)
    wait(1s / frame_rate)
  }

  wait(1s)
  tab
}

test "a slow pull doesn't tear off its strip when the frames are slow too" {
  set_time_limit(2m)
  tab = pull_slowly(2)
  expect tab.has_text(css(".remark"), "Pull slowly") and is_sea(color_at(tab, 320.0, 271.0))
}
