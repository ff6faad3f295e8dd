// A slow device draws fewer frames, but what the hand does there should come out the same.
import test_tabs { BrowserTab, css, wait }
import ./helpers/colors { color_at, is_sea }
import ./helpers/tabs { open_desk, point_at, press_at, shares }
import ./rules/vector { at }

with test_tabs

// Pulls for three seconds at 250 units a second, and doesn't let go. Every `wait` ends with a
// frame, so the pointer moves just once for each.
fn pull_slowly(frame_rate: Int) -> BrowserTab {
  tab = open_desk()
  tab.set_frame_rate(frame_rate)
  press_at(tab, at(0.0, 271.0))
  for frame in 1..=3 * frame_rate {
    point_at(tab, at(250.0 * F64(frame) / F64(frame_rate), 271.0))
    wait(1s / frame_rate)
  }

  wait(1s)
  tab
}

test "a slow pull doesn't tear off its strip when the frames are slow too" {
  set_time_limit(2m)
  tab = pull_slowly(2)
  expect tab.has_text(css(".remark"), "Pull slowly") and is_sea(color_at(tab, at(320.0, 271.0)))
}

fn herbal_share(tab: BrowserTab) -> Int {
  shares(tab)[0].cut('%').0.to_int() else panic("a share begins with its number")
}

test "a pull peels as much at any frame rate" {
  set_time_limit(2m)
  expect herbal_share(pull_slowly(each(1, 3, 10))) == 19
}

test "the keys move the hand as far at any frame rate" {
  set_time_limit(2m)
  tab = open_desk()
  tab.set_frame_rate(each(2, 10))
  tab.press("tab")
  tab.press("s")
  tab.key_down("left")

  // The hand sets off from x = 205, and takes the sponge 360 further left.
  wait(1500ms)
  tab.key_up("left")
  wait(1s)
  expect color_at(tab, at(-185.0, 140.0)).a == 255 and color_at(tab, at(-125.0, 140.0)).a == 255
}

test "water dries as soon at any frame rate, but not while the tab is hidden" {
  set_time_limit(2m)
  tab = open_desk()
  dry = color_at(tab, at(420.0, 30.0))
  tab.press("s")
  press_at(tab, at(420.0, 30.0))
  wait(500ms)
  tab.pointer_up()
  tab.press("f")
  tab.set_frame_rate(each(1, 3))
  tab.hide()
  wait(1m)
  tab.show()
  wait(18s)
  expect color_at(tab, at(420.0, 30.0)).g < dry.g - 10
  wait(8s)
  expect color_at(tab, at(420.0, 30.0)) == dry
}
