import test_tabs { BrowserTab, TestColor, css }
import ./helpers/colors { color_at, is_sea }
import ./helpers/tabs { canvas, hold_key, open_desk, point_at }

with test_tabs

test "the hand starts on the loose corner, and the keys alone can pull it" {
  set_time_limit(2m)
  tab = open_desk()
  expect not tab.is_visible(css("#keys"))
  tab.press("tab")
  expect tab.is_focused(canvas()) and tab.is_visible(css("#keys"))
  expect not is_sea(color_at(tab, at(228.0, 89.0)))
  tab.press("space")
  expect tab.has_text(css(".remark"), "Pull slowly")

  // A mouse that's knocked meanwhile doesn't snatch the flap.
  point_at(tab, at(700.0, 500.0))
  hold_key(tab, "right", 1200ms)
  tab.press("space")
  expect is_sea(color_at(tab, at(228.0, 89.0))) and tab.has_text(css(".remark"), "still attached")
}

test "leaving the board lets go, and S and F change the tool" {
  set_time_limit(2m)
  tab = open_desk()
  tab.press("tab")
  tab.press("space")
  tab.press("tab")
  expect tab.has_text(css(".remark"), "still attached")
  tab.press("s")
  expect tab.attribute("Sponge", "aria-pressed") == "true"
  tab.press("f")
  expect tab.attribute("Sponge", "aria-pressed") == "false"
}

test "Enter takes hold and lets go, and no key does with Control, Meta or Alt" {
  set_time_limit(2m)
  tab = open_desk()
  tab.press("tab")
  for keys in ["ctrl+space", "meta+space", "alt+enter"] {
    tab.press(keys)
    expect tab.has_text(css(".remark"), "loose corner") and tab.count(css(".is-holding")) == 0
  }

  tab.press("enter")
  expect tab.has_text(css(".remark"), "Pull slowly") and tab.count(css(".is-holding")) == 1
  tab.press("enter")
  expect tab.has_text(css(".remark"), "still attached") and tab.count(css(".is-holding")) == 0
}

// Whether the open hand's ring is round a pixel. Its gold line is 14 pixels out, and 3 wide. Only
// the sides that are in the window are read.
fn is_hand_at(tab: BrowserTab, middle: Vector) -> Bool {
  sides = [at(14.0, 0.0), at(-14.0, 0.0), at(0.0, 14.0), at(0.0, -14.0)].map(it => middle + it)
  sides.filter(side => side.x < 1280.0).all(side => {
    tab.color_at(canvas(), side.x, side.y) == TestColor { r: 255, g: 217, b: 102, a: 255 }
  })
}

test "half a second of an arrow moves the hand 120 pixels, or 450 with Shift" {
  set_time_limit(2m)
  (is_hurried, x) = each((false, 585.0), (true, 915.0))
  tab = open_desk()
  tab.press("tab")
  if is_hurried { tab.key_down("shift") }
  hold_key(tab, "right", 500ms)
  expect is_hand_at(tab, at(x, 246.0)) and not is_hand_at(tab, at(x - 3.0, 246.0))
}

test "the hand stops at the window's edge, and comes straight back from there" {
  set_time_limit(2m)
  tab = open_desk()
  tab.press("tab")
  hold_key(tab, "right", 6s)
  expect is_hand_at(tab, at(1280.0, 246.0))
  hold_key(tab, "left", 500ms)
  expect is_hand_at(tab, at(1160.0, 246.0))
}
