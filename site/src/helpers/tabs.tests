// Page tests work in desk units, which are pixels in a window of this size.
import test_tabs { BrowserTab, TestColor, css, open_blank_tab, wait }
import ../rules/vector { Vector, at }

pub fn canvas() -> Text { css("#desk") }

pub fn open_desk(address: Str = "/?board=2", browser: Str = "tab") -> BrowserTab {
  tab = open_blank_tab(browser: browser)
  tab.resize(1280, 780)
  tab.set_frame_rate(20)
  tab.visit(address)
  wait(100ms)
  tab
}

pub fn point_at(tab: BrowserTab, x: F64, y: F64) { tab.point_at(canvas(), x + 260.0, y + 106.0) }

pub fn color_at(tab: BrowserTab, x: F64, y: F64) -> TestColor {
  tab.color_at(canvas(), x + 260.0, y + 106.0)
}

// Presses at one point and moves to another, a frame at a time, without letting go.
pub fn pull(tab: BrowserTab, from: (F64, F64), to: (F64, F64), frames: Int) {
  point_at(tab, from.0, from.1)
  tab.pointer_down()
  for frame in 1..=frames {
    share = F64(frame) / F64(frames)
    point_at(tab, from.0 + (to.0 - from.0) * share, from.1 + (to.1 - from.1) * share)
    wait(50ms)
  }

  wait(150ms)
}

// The herbal is cream or brown, and the sea under it is green.
pub fn is_sea(color: TestColor) -> Bool { color.a == 255 and color.g > color.r }

// The greatest difference in any one of red, green, blue and opacity.
pub fn difference(first: TestColor, second: TestColor) -> Int {
  gaps = [first.r - second.r, first.g - second.g, first.b - second.b, first.a - second.a]
  gaps.map(gap => gap.abs()).max() else 0
}

// Presses, moves and lets go between two frames, so that no time passes.
pub fn flick(tab: BrowserTab, from: Vector, to: Vector) {
  point_at(tab, from.x, from.y)
  tab.pointer_down()
  point_at(tab, to.x, to.y)
  tab.pointer_up()
}

// Soaks a wide band from the left side to past the sun.
pub fn soak_band(tab: BrowserTab) {
  tab.click("Sponge")
  tab.set_frame_rate(10)
  for y in [180.0, 360.0, 240.0, 300.0] {
    point_at(tab, 70.0, y)
    tab.pointer_down()
    for x in 70..=490 by 60 {
      point_at(tab, F64(x), y)
      wait(200ms)
    }

    tab.pointer_up()
  }

  tab.click("Fingers")
}

// Folds back a strip of the next page along that band.
pub fn peel_band(tab: BrowserTab) { flick(tab, at(-10.0, 270.0), at(1010.0, 270.0)) }

fn is_gold(color: TestColor) -> Bool { color.r > 240 and color.g > 200 and color.b < 130 }

// Whether the gold line round a hole crosses a short stretch of the column at `x`.
pub fn is_marked(tab: BrowserTab, x: F64, top: F64) -> Bool {
  List.filled_by(12, i => color_at(tab, x, top + 2.0 * F64(i))).any(is_gold)
}

// Opens the album, reads its twelve places, and closes it.
pub fn places(tab: BrowserTab) -> List<Text> {
  tab.click("Album")
  texts = tab.texts(css(".place"))
  tab.press("escape")
  texts
}

pub fn fates(tab: BrowserTab) -> List<Text> {
  List.filled_by(
    12,
    i => tab.name_of(css("header li:nth-child({i / 2 + 1}) .mark:nth-child({i % 2 + 1})")),
  )
}

// These are in the order that they stand in, from the top down.
pub fn notices(tab: BrowserTab) -> List<Text> {
  texts = tab.texts(css(".toast"))
  if texts.is_empty() { return [] }
  boxes = tab.bounding_boxes(css(".toast"))
  from_top = List.filled_by(texts.size, i => i).sorted_by(i => boxes[i].y.ordered_bits())
  from_top.map(i => texts[i].replace(" ×", ""))
}
