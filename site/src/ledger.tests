import test_tabs { becomes_true, css, role, wait }
import ./helpers/colors { color_at }
import ./helpers/samples { Lifted, desk_with, roundel_of }
import ./helpers/tabs { fates, lay, notices, open_desk, peel_band, point_at, soak_band }
import ./rules/vector { at }

with test_tabs

test "digging to the bottom finds every leaf and wakes the sun, and a new board starts over" {
  set_time_limit(5m)
  tab = open_desk()
  expect tab.count(css(".toast")) == 0
  soak_band(tab)
  for _ in 0..6 { peel_band(tab) }
  point_at(tab, at(380.0, 0.0))
  wait(100ms)
  expect tab.count(role(:img, "Not found yet")) == 0
  expect tab.texts(css(".title"))[3..] == ["Star atlas", "Geometry", "Labyrinth", "Gilded board"]
  expect becomes_true(10s, () => tab.is_visible("You’ve found the gilded board."))
  expect becomes_true(10s, () => tab.is_visible("After all those centuries, the sun is awake."))
  eye = color_at(tab, at(355.0, 256.0))
  expect eye.b > eye.r

  tab.reload()
  wait(100ms)
  expect tab.count(role(:img, "Not found yet")) == 0 and tab.count(css(".toast")) == 0

  tab.click("New board")
  tab.click("Begin")
  wait(200ms)
  expect tab.count(role(:img, "Not found yet")) == 4
  expect not tab.is_visible("You’ve found the almanac.")
}

test "each creature's fate stands beside its page, with a picture of its own" {
  set_time_limit(2m)
  tab = open_desk()
  expect fates(tab)
    == ["Snail: in sight", "Bee: in sight"] + List<Text>.filled(10, "Creature: hidden")

  (snail, bee, crab) = (roundel_of(:snail), roundel_of(:bee), roundel_of(:crab))
  pieces = [snail.spots, [bee.middle], [crab.middle]].map(spots => Lifted { spots })
  lay(tab, desk_with(pieces))
  expect fates(tab)[..4] == ["Snail: rescued", "Bee: torn", "Creature: hidden", "Crab: in sight"]
  expect tab.attribute(css(".mark:has(.fate-torn)"), "title") == "Bee: torn"
  expect notices(tab).is_empty()
  pictures = ["rescued", "torn", "in_sight"].map(
    fate => tab.attribute(css(".fate-{fate} svg > :first-child"), "d")
  )
  expect Set.of(pictures).size == 3
  for (width, height) in [(1280, 780), (390, 800), (320, 320), (740, 360)] {
    tab.resize(width, height)
    wait(100ms)
    tab.screenshot("ledger-{width}")
    expect tab.bounding_boxes(css(".mark")).count(box => box.width >= 12.0) == 12
  }
}
