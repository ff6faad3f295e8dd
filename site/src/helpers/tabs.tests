// Opens the page, works at it, and reads back its words and its save. Points are in desk units,
// and the pointer takes the window to be the one that `open_desk` gives.
import test_tabs { BrowserTab, css, open_blank_tab, wait }
import ../rules/camera
import ../rules/desk { Desk }
import ../rules/save
import ../rules/vector { Vector, at }
import ./samples { laptop }

pub fn canvas() -> Text { css("#desk") }

pub fn open_desk(address: Str = "/?board=2", browser: Str = "tab") -> BrowserTab {
  tab = open_blank_tab(browser: browser)
  open_in(tab, address, 1280, 780)
  tab
}

pub fn open_touch_screen(width: Int, height: Int) -> BrowserTab {
  tab = open_blank_tab()
  tab.add_touch_screen()
  open_in(tab, "/?board=2", width, height)
  tab
}

fn open_in(tab: BrowserTab, address: Str, width: Int, height: Int) {
  tab.resize(width, height)
  tab.set_frame_rate(20)
  tab.visit(address)
  wait(100ms)
}

// Saves a desk as another tab would. If this tab doesn't hear of it, it's found on the next visit.
pub fn lay(tab: BrowserTab, desk: Desk, is_heard: Bool = true) {
  tab.store(:unsent, "board", save.text_of(desk), is_heard: is_heard)
  wait(100ms)
}

pub fn saved(tab: BrowserTab) -> Text {
  tab.stored(:unsent, "board") else panic("a board is saved")
}

pub fn saved_desk(tab: BrowserTab) -> Desk {
  save.desk_from(saved(tab), laptop.in_view) else panic("it can be read")
}

// This doesn't ask the camera, so that the tests would notice if the board moved.
pub fn laptop_pixel_of(point: Vector) -> Vector { point + at(260.0, 106.0) }

// Where a point is seen in a window of any size.
pub fn pixel_of(tab: BrowserTab, point: Vector) -> Vector {
  box = tab.bounding_box(canvas())
  fit = camera.fitted_to(box.width, box.height)
  fit.origin + point * fit.scale
}

pub fn point_at(tab: BrowserTab, point: Vector) {
  pixel = laptop_pixel_of(point)
  tab.point_at(canvas(), pixel.x, pixel.y)
}

pub fn press_at(tab: BrowserTab, point: Vector) {
  point_at(tab, point)
  tab.pointer_down()
}

// Presses at one point and moves to another, a frame at a time, without letting go.
pub fn pull(tab: BrowserTab, from: Vector, to: Vector, frames: Int) {
  press_at(tab, from)
  for frame in 1..=frames {
    point_at(tab, from + (to - from) * (F64(frame) / F64(frames)))
    wait(50ms)
  }

  wait(150ms)
}

// Presses, moves and lets go between two frames, so that no time passes.
pub fn flick(tab: BrowserTab, from: Vector, to: Vector) {
  press_at(tab, from)
  point_at(tab, to)
  tab.pointer_up()
}

pub fn hold_key(tab: BrowserTab, key: Str, time: Duration) {
  tab.key_down(key)
  wait(time)
  tab.key_up(key)
  wait(100ms)
}

// Soaks a wide band from the left side to past the sun.
pub fn soak_band(tab: BrowserTab) {
  tab.click("Sponge")
  tab.set_frame_rate(10)
  for y in [180.0, 360.0, 240.0, 300.0] {
    press_at(tab, at(70.0, y))
    for x in 70..=490 by 60 {
      point_at(tab, at(F64(x), y))
      wait(200ms)
    }

    tab.pointer_up()
  }

  tab.click("Fingers")
}

// Folds back a strip of the next page along that band.
pub fn peel_band(tab: BrowserTab) { flick(tab, at(-10.0, 270.0), at(1010.0, 270.0)) }

// Soaks board 2's snail, and folds it back on a flap that's still in the hand.
pub fn lift_snail(tab: BrowserTab) {
  tab.press("s")
  for y in [110.0, 172.0] {
    pull(tab, at(750.0, y), at(630.0, y), 6)
    tab.pointer_up()
  }

  tab.press("f")
  pull(tab, at(765.0, 141.0), at(490.0, 141.0), 18)
}

// The percentage of each page that has been found, as the ledger words it.
pub fn shares(tab: BrowserTab) -> List<Text> { tab.texts(css(".share")) }

// Opens the album, reads its twelve places, and closes it.
pub fn places(tab: BrowserTab) -> List<Text> {
  tab.click("Album")
  texts = tab.texts(css(".place"))
  tab.press("escape")
  texts
}

pub fn fates(tab: BrowserTab) -> List<Text> {
  List.filled_by(
    12,
    i => tab.name_of(css("header li:nth-child({i / 2 + 1}) .mark:nth-child({i % 2 + 1})")),
  )
}

// These are in the order that they stand in, from the top down.
pub fn notices(tab: BrowserTab) -> List<Text> {
  texts = tab.texts(css(".toast"))
  if texts.is_empty() { return [] }
  boxes = tab.bounding_boxes(css(".toast"))
  from_top = List.filled_by(texts.size, i => i).sorted_by(i => boxes[i].y.ordered_bits())
  from_top.map(i => texts[i].replace(" ×", ""))
}
