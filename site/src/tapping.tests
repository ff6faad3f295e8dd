// Tapping a ring with a mouse, a finger and the keys.
import test_tabs { css, wait }
import ./helpers/colors { color_at, is_ringed }
import ./helpers/measures { new_scraps, scrap_sizes_on }
import ./helpers/samples {
  block, desk_with_flap, desk_with_only, full_desk_with_speck, left_of_nine, middle_of_nine, nine,
  roundel_of,
}
import ./helpers/tabs {
  canvas, fates, flick, hold_key, lay, notices, open_desk, open_touch_screen, pixel_of, places,
  point_at, press_at, saved_desk, shares,
}
import ./rules/grid { center_of, columns, spot_count }
import ./rules/vector { at }

with test_tabs

test "a long press in a ring picks its speck as it lets go, and that's saved and shared" {
  set_time_limit(5m)
  (tab, second, before) = (open_desk(), open_desk(), desk_with_only([nine]))
  lay(tab, before)
  press_at(tab, at(207.0, 200.0))
  wait(2s)
  tab.screenshot("tap-held")
  expect shares(tab)[..2] == ["99% peeled", "0% peeled"] and is_ringed(tab, middle_of_nine)
  expect saved_desk(tab).board == before.board
  tab.pointer_up()
  wait(150ms)
  tab.screenshot("tap-flying")
  wait(2s)
  tab.screenshot("tap-done")
  for is_reloaded in [false, true] {
    if is_reloaded { tab.reload() }
    wait(100ms)
    for each_tab in [tab, second] {
      expect shares(each_tab)[..2] == ["100% peeled", "0% peeled"]
      expect not is_ringed(each_tab, middle_of_nine)
    }

    after = saved_desk(tab)
    resting = after.scraps[1].lie.position
    expect new_scraps(before, after) == [(0, nine)] and grid.depth_inside(resting) < -24.0
    expect color_at(tab, resting).a == 255
  }
}

const square = block(300, 200, 5, 25)
const middle_of_square = at(605.0, 405.0)

test "on a phone, a canceled touch picks nothing, and one that slides 7 pixels picks the speck" {
  set_time_limit(5m)
  (tab, before) = (open_touch_screen(390, 800), desk_with_only([square]))
  lay(tab, before)
  middle = pixel_of(tab, middle_of_square)
  tab.finger_down(canvas(), middle.x, middle.y)
  wait(200ms)
  tab.screenshot("tap-phone")
  tab.cancel_touch()
  expect saved_desk(tab).board == before.board and shares(tab)[0] == "99% peeled"

  tab.finger_down(canvas(), middle.x, middle.y)
  tab.finger_move(canvas(), middle.x + 7.0, middle.y)
  wait(500ms)
  expect shares(tab)[0] == "99% peeled"
  tab.finger_up()
  expect new_scraps(before, saved_desk(tab)) == [(0, square)]
}

// With the other cells, the herbal shows 94% and has no rings.
test "on a phone, a stroke of 100 pixels from a ring peels what it would with no ring there" {
  set_time_limit(5m)
  tab = open_touch_screen(390, 800)
  middle = pixel_of(tab, middle_of_square)
  lifted = [List<grid.Spot>(), block(0, 0, 300, 6000)].map(others => {
    lay(tab, desk_with_only([square + others]))
    expect is_ringed(tab, middle_of_square) == others.is_empty()
    tab.finger_down(canvas(), middle.x, middle.y)
    for pixels in 10..=100 by 10 {
      tab.finger_move(canvas(), middle.x - F64(pixels), middle.y)
      wait(50ms)
    }

    tab.finger_up()
    saved_desk(tab).board.pieces[1..].list()
  })

  expect lifted[0] == lifted[1] and not lifted[0].is_empty()
}

// The ring's line reaches 11.25 pixels from the middle of one cell, in each of these windows.
test "a mouse, a finger and the keys tap as far out as the ring is drawn, in any window" {
  set_time_limit(5m)
  (width, height) = each((320, 320), (390, 800), (1920, 1080))
  (tab, lone) = (open_touch_screen(width, height), block(100, 100, 1, 1))
  before = desk_with_only([lone])
  for means in ["mouse", "finger", "keys"] {
    lay(tab, before)
    for away in [13.0, 10.0] {
      pixel = pixel_of(tab, center_of(lone[0])) + at(away, 0.0)
      tab.point_at(canvas(), pixel.x, pixel.y)
      match means {
        "mouse" => {
          tab.pointer_down()
          tab.pointer_up()
        }
        "finger" => {
          tab.finger_down(canvas(), pixel.x, pixel.y)
          tab.finger_up()
        }
        else => for _ in 0..2 { tab.press_in(canvas(), "space") }
      }

      expect new_scraps(before, saved_desk(tab)) == if away < 11.25 { [(0, lone)] } else { [] }
    }
  }
}

test "the arrows and Space twice pick the last cell, and a full desk keeps its scrap" {
  set_time_limit(5m)
  (tab, before) = (open_desk(), full_desk_with_speck())
  lay(tab, before)
  point_at(tab, at(687.0, 467.0))
  tab.press("tab")
  for key in ["right", "down"] { hold_key(tab, key, 300ms) }
  tab.press("space")
  wait(100ms)
  tab.screenshot("tap-keys")
  expect shares(tab)[0] == "99% peeled"
  tab.press("space")
  after = saved_desk(tab)
  expect new_scraps(before, after) == [(0, [spot_count - 1])]
  expect scrap_sizes_on(after) == [1] + scrap_sizes_on(before)[1..]
}

test "a press in a ring picks nothing if the tool, the album, a resize or another tab ends it" {
  set_time_limit(5m)
  (tab, before) = (open_desk(), desk_with_only([nine]))
  lay(tab, before)
  for ending in ["tool", "album", "hide", "leave the keys", "resize"] {
    point_at(tab, at(203.0, 203.0))
    if ending == "leave the keys" { tab.press_in(canvas(), "space") } else { tab.pointer_down() }
    expect tab.has_text(css(".remark"), "pick the speck off")
    match ending {
      "tool" => for key in ["s", "f"] { tab.press(key) }
      "album" => for key in ["a", "escape"] { tab.press(key) }
      "hide" => {
        tab.hide()
        tab.show()
      }
      "leave the keys" => tab.press("tab")
      else => tab.resize(960, 630)
    }

    if ending != "leave the keys" { tab.pointer_up() }
    expect shares(tab)[0] == "99% peeled" and saved_desk(tab).board == before.board
  }
}

test "a ring over a flap can be tapped, which frees the flap and rescues what's on it" {
  set_time_limit(5m)
  tab = open_desk()
  lay(tab, desk_with_flap(left_of_nine, nine))
  tab.screenshot("tap-flap")
  flick(tab, at(206.0, 203.0), at(206.0, 203.0))
  after = saved_desk(tab)
  expect after.flaps.is_empty() and after.scraps.size == 3
  expect after.board.pieces[1..].map(piece => piece.spots.sorted()) == [left_of_nine, nine]

  snail = roundel_of(:snail).spots
  speck = snail[0] - columns
  lay(tab, desk_with_flap(snail, [speck]))
  flick(tab, center_of(speck), center_of(speck))
  wait(100ms)
  expect notices(tab) == ["You’ve rescued the snail."] and fates(tab)[0] == "Snail: rescued"
  expect places(tab)[0] == "Snail 1,009 cells Board 2"
}

test "of two tabs that tap at once, the first to let go wins" {
  set_time_limit(5m)
  (first, second, before) = (open_desk(), open_desk(), desk_with_only([nine + square]))
  lay(first, before)
  for (tab, point) in [(first, middle_of_nine), (second, middle_of_square)] { press_at(tab, point) }

  second.pointer_up()
  first.pointer_up()
  wait(1s)
  expect new_scraps(before, saved_desk(first)) == [(0, square)]
  expect is_ringed(first, middle_of_nine) and not is_ringed(first, middle_of_square)
}
