// The marks on the board. The tests of the rings begin from a saved board that's nearly peeled.
import test_tabs { BrowserTab, TestColor, css, wait }
import ../helpers/colors { color_at, is_ringed }
import ../helpers/samples { block, desk_with_only }
import ../helpers/tabs { flick, lay, notices, open_desk, point_at, pull, shares }
import ../rules/grid { Spot, layer_count }
import ../rules/vector { at }

with test_tabs

test "specks are ringed from 95% on until they're scraped up, and that's explained once" {
  set_time_limit(5m)
  patches = block(50, 50, 1, 1) + block(100, 50, 5, 25) + block(150, 50, 6, 26)
  (lone, small, middling) = (at(101.0, 101.0), at(205.0, 105.0), at(306.0, 105.0))
  tab = open_desk()
  lay(tab, desk_with_only([patches + block(0, 150, 100, 5079)]))
  expect shares(tab)[0] == "94% peeled"
  expect not is_ringed(tab, lone) and not is_ringed(tab, small)

  flick(tab, at(-5.0, 340.0), at(30.0, 340.0))
  wait(100ms)
  expect shares(tab)[0] == "95% peeled"
  expect is_ringed(tab, lone) and is_ringed(tab, small) and not is_ringed(tab, middling)
  expect notices(tab)
    == ["Blue rings mark the last specks of the herbal. Tap a ring to pick its speck off."]
  tab.screenshot("rings")

  tab.reload()
  wait(100ms)
  expect is_ringed(tab, lone)
  flick(tab, lone - at(6.0, 0.0), lone + at(12.0, 0.0))
  point_at(tab, at(380.0, 0.0))
  wait(2s)
  expect not is_ringed(tab, lone) and is_ringed(tab, small)
  expect not notices(tab).any(text => text.contains("rings"))
}

test "a ring shows on every page and on the gilded board, on a phone too" {
  set_time_limit(5m)
  (width, height) = each((1280, 780), (320, 568))

  // Each page has a lone cell, on a wide patch of the pages under it.
  lone = List.filled_by(layer_count, layer => block(40 + 60 * layer, 60, 1, 1)[0])
  var left = List<List<Spot>>(), under = List<Spot>()
  for layer in 0..layer_count {
    left.push(under + [lone[layer]])
    under += block(25 + 60 * layer, 45, 31, 31 * 31)
  }

  tab = open_desk()
  tab.resize(width, height)
  lay(tab, desk_with_only(left))
  tab.screenshot("rings-{width}")
  for spot in lone { expect is_ringed(tab, grid.center_of(spot)) }
}

fn is_pink(color: TestColor) -> Bool { color.r > 220 and color.g < 70 and color.b > 110 }

// The pink pixels of some rows that cross the near side of board 2's stubborn patch.
fn pink_count(tab: BrowserTab) -> Int {
  colors =
    List.filled_by(300, i => color_at(tab, at(480.0 + F64(i % 30), 300.0 + 5.0 * F64(i / 30))))
  colors.count(is_pink)
}

test "stubborn cells are marked through a sponging, until the fingers next press" {
  set_time_limit(5m)
  tab = open_desk()
  expect pink_count(tab) == 0
  pull(tab, at(370.0, 330.0), at(720.0, 310.0), 20)
  tab.pointer_up()
  wait(1s)
  tab.screenshot("stubborn")
  marked = pink_count(tab)
  expect marked >= 5 and tab.has_text(css(".remark"), "stubborn")

  tab.press("s")
  pull(tab, at(500.0, 310.0), at(680.0, 310.0), 4)
  expect pink_count(tab) == marked
  tab.pointer_up()
  tab.press("f")
  wait(100ms)
  expect pink_count(tab) == marked
  pull(tab, at(-100.0, 0.0), at(-100.0, 0.0), 1)
  expect pink_count(tab) == 0
}
