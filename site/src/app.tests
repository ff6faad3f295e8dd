import test_tabs { css, role, wait }
import ./helpers/colors { color_at, is_marked, is_sea }
import ./helpers/tabs { fates, open_desk, point_at, pull, shares }
import ./rules/vector { at }

with test_tabs

test "the board lies in the middle of the desk, with its cream page on top" {
  set_time_limit(2m)
  tab = open_desk()
  margin = color_at(tab, at(380.0, 10.0))
  expect margin.r > 190 and margin.g > 170 and margin.b > 130
  expect color_at(tab, at(-160.0, 150.0)).a == 0
}

// This is the first pull that README.md describes.
test "on board 2, pulling the loose corner to the right and a little down uncovers the crab" {
  set_time_limit(2m)
  tab = open_desk()
  expect fates(tab)[3] == "Creature: hidden" and shares(tab)[0] == "9% peeled"
  tab.screenshot("first-pull-before")
  pull(tab, at(170.0, 115.0), at(570.0, 215.0), 60)
  tab.pointer_up()
  wait(1s)
  tab.screenshot("first-pull")
  expect fates(tab)[3] == "Crab: in sight" and tab.has_text(css(".remark"), "still attached")
}

test "pulling an edge uncovers the next page as far as the fold, and no further" {
  set_time_limit(2m)
  tab = open_desk()
  expect not is_sea(color_at(tab, at(60.0, 271.0)))
  pull(tab, at(0.0, 271.0), at(300.0, 271.0), 15)
  expect is_sea(color_at(tab, at(60.0, 271.0))) and is_sea(color_at(tab, at(140.0, 271.0)))
  expect not is_sea(color_at(tab, at(200.0, 271.0))) and not is_sea(color_at(tab, at(60.0, 160.0)))

  tab.pointer_up()
  point_at(tab, at(700.0, 271.0))
  wait(300ms)
  expect is_sea(color_at(tab, at(140.0, 271.0))) and not is_sea(color_at(tab, at(250.0, 271.0)))
}

test "a freed strip lands on the desk, and picking it up marks its hole" {
  set_time_limit(2m)
  tab = open_desk()
  pull(tab, at(0.0, 271.0), at(900.0, 271.0), 8)
  expect color_at(tab, at(900.0, 271.0)).a > 0
  tab.pointer_up()
  wait(2s)
  expect color_at(tab, at(900.0, 271.0)).a == 255 and not is_marked(tab, 80.0, 204.0)

  pull(tab, at(900.0, 271.0), at(900.0, 400.0), 2)
  expect is_marked(tab, 80.0, 204.0)
  tab.pointer_up()
  wait(1s)
  expect not is_marked(tab, 80.0, 204.0)
  expect color_at(tab, at(900.0, 400.0)).a == 255 and color_at(tab, at(900.0, 240.0)).a == 0
}

test "the sponge darkens the page where it's pressed, until that dries" {
  set_time_limit(2m)
  tab = open_desk()
  (dry, elsewhere) = (color_at(tab, at(420.0, 30.0)), color_at(tab, at(600.0, 30.0)))
  tab.click("Sponge")
  expect tab.attribute("Sponge", "aria-pressed") == "true"
  pull(tab, at(420.0, 30.0), at(420.0, 30.0), 1)
  tab.pointer_up()
  tab.click("Fingers")
  wait(100ms)
  expect color_at(tab, at(420.0, 30.0)).g < dry.g - 25
    and color_at(tab, at(600.0, 30.0)) == elsewhere

  tab.set_frame_rate(10)
  wait(25s)
  expect color_at(tab, at(420.0, 30.0)) == dry
}

test "the ledger and the remark follow a pull" {
  set_time_limit(2m)
  tab = open_desk()
  expect tab.texts(css(".title")) == ["Herbal", "Sea chart", "Almanac"]
  expect tab.count(role(:img, "Not found yet")) == 4
  expect shares(tab) == ["9% peeled", "2% peeled", "0% peeled"]

  // The hole is some 165 by 100, which is 4% of a page of 760 by 540.
  pull(tab, at(0.0, 271.0), at(300.0, 271.0), 15)
  expect shares(tab) == ["13% peeled", "2% peeled", "0% peeled"]
  expect tab.attribute(css("li:first-child .swatch span"), "style")?.contains("height: 87%") == true
  expect tab.has_text(css(".remark"), "Pull slowly")
  tab.pointer_up()
  expect tab.has_text(css(".remark"), "still attached")
}

test "a new board is only begun if that's confirmed" {
  set_time_limit(2m)
  tab = open_desk()
  pull(tab, at(0.0, 271.0), at(300.0, 271.0), 5)
  tab.pointer_up()
  tab.click("New board")
  tab.click("Keep peeling")
  wait(100ms)
  expect is_sea(color_at(tab, at(60.0, 271.0)))

  tab.click("New board")
  tab.click("Begin")
  wait(200ms)
  expect not is_sea(color_at(tab, at(60.0, 271.0))) and tab.has_text(css(".remark"), "loose corner")
  expect tab.has_text(css(".remark"), "roundel off whole to rescue its creature")
  pull(tab, at(0.0, 271.0), at(100.0, 271.0), 3)
  expect is_sea(color_at(tab, at(10.0, 271.0)))
}

// The big flower has a blue eye among red and yellow petals, 200 from the page's right side.
test "the underside of a flap shows its ink mirrored, and paler" {
  set_time_limit(2m)
  tab = open_desk()
  on_face = color_at(tab, at(560.0, 100.0))
  pull(tab, at(760.0, 100.0), at(240.0, 100.0), 26)

  // The page's right side is now on the left, under the pointer.
  mirrored = color_at(tab, at(444.0, 100.0))
  expect on_face.b > on_face.r and mirrored.b > mirrored.r - 10 and mirrored.r > on_face.r + 50
  petal = color_at(tab, at(400.0, 100.0))
  expect petal.r > petal.g + 40
  margin = color_at(tab, at(262.0, 100.0))
  expect margin.g > 180 and margin.b < margin.r
}

test "each scrap on the desk is cut from its own page" {
  set_time_limit(2m)
  tab = open_desk()
  (herbal, sea_chart) = (color_at(tab, at(-110.0, 470.0)), color_at(tab, at(918.0, 92.0)))
  expect herbal.a == 255 and not is_sea(herbal) and is_sea(sea_chart)
}

test "the flap in the hand is drawn over a scrap" {
  set_time_limit(2m)
  (tab, scrapless) = (open_desk(), open_desk(browser: "another"))
  pull(tab, at(918.0, 92.0), at(-120.0, 271.0), 2)
  tab.pointer_up()
  wait(2s)
  on_scrap = color_at(tab, at(-120.0, 271.0))
  expect on_scrap.a == 255 and color_at(scrapless, at(-120.0, 271.0)).a == 0

  for each_tab in [tab, scrapless] { pull(each_tab, at(290.0, 271.0), at(-180.0, 271.0), 20) }
  tab.screenshot("flap-over-scrap")
  on_flap = color_at(scrapless, at(-120.0, 271.0))
  expect on_flap.a == 255 and on_flap != on_scrap and color_at(tab, at(-120.0, 271.0)) == on_flap
}
