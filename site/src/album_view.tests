import test_tabs { BrowserTab, css, role, wait }
import ./helpers/colors { brightness, color_at, correlation }
import ./helpers/measures { encloses }
import ./helpers/samples { Lifted, desk_with, roundel_of, scrap_round, whole_page }
import ./helpers/tabs {
  fates, flick, lay, lift_snail, notices, open_desk, places, point_at, pull, saved_desk, shares,
}
import ./rules/grid
import ./rules/outline
import ./rules/vector { Vector, at }

with test_tabs

const empty_places: List<Text> = [
  "Herbal", "Herbal", "Sea chart", "Sea chart", "Almanac", "Almanac", "Star atlas", "Star atlas",
  "Geometry", "Geometry", "Labyrinth", "Labyrinth",
]

test "A opens twelve empty places and lets go of the flap, and Escape closes them" {
  set_time_limit(2m)
  tab = open_desk()
  pull(tab, at(0.0, 271.0), at(150.0, 271.0), 3)
  before = shares(tab)
  tab.press("a")
  expect tab.texts(css(".place")) == empty_places and tab.is_visible("You’re peeling board 2.")
  expect tab.count(css(".is-holding")) == 0 and saved_desk(tab).flaps.size == 2
  tab.screenshot("album-empty")
  tab.pointer_up()
  expect tab.is_visible(role(:dialog, "Album"))
  tab.press("escape")
  point_at(tab, at(600.0, 271.0))
  wait(200ms)
  expect not tab.is_visible(role(:dialog, "Album")) and shares(tab) == before
}

test "a creature is mirrored on its flap, and is rescued once that comes free" {
  set_time_limit(5m)
  tab = open_desk()
  middle = grid.center_of(roundel_of(:snail).middle)
  points = List.filled_by(144, i => middle + at(F64(i % 12) - 5.5, F64(i / 12) - 5.5) * 4.0)
  face = points.map(point => brightness(color_at(tab, point)))
  lift_snail(tab)
  tab.pointer_up()
  wait(1s)
  tab.screenshot("snail-on-flap")
  lifted = saved_desk(tab)
  flap = lifted.flaps[1]
  expect roundel_of(:snail).spots.all(spot => lifted.board.taker(0, spot) == flap.strip.piece)
  landings = points.map(point => flap.pose().landing_of(point))
  expect landings[0].x > landings[11].x
  expect correlation(face, landings.map(it => brightness(color_at(tab, it)))) > 0.6
  expect fates(tab)[0] == "Snail: in sight" and places(tab) == empty_places
  expect notices(tab).is_empty()

  flick(tab, at(540.0, 141.0), at(-250.0, 400.0))
  wait(100ms)
  expect notices(tab) == ["You’ve rescued the snail."]
  count = saved_desk(tab).board.pieces[flap.strip.piece].spots.size
  for is_reloaded in [false, true] {
    if is_reloaded { tab.reload() }
    expect fates(tab)[0] == "Snail: rescued" and notices(tab).is_empty() == is_reloaded
    expect places(tab) == ["Snail {count.with_commas()} cells Board 2"] + empty_places[1..]
  }
}

test "a tearing is announced once, and adds nothing to the album" {
  set_time_limit(2m)
  tab = open_desk()
  flick(tab, at(765.0, 190.0), at(-250.0, 190.0))
  wait(100ms)
  expect notices(tab) == ["The snail is torn."] and fates(tab)[0] == "Snail: torn"
  tab.click(css(".toast button"))
  flick(tab, at(765.0, 100.0), at(500.0, 100.0))
  wait(100ms)
  expect notices(tab).is_empty() and places(tab) == empty_places
}

// Where a point of the board is in the first place's picture, which has a border of 20 in 480.
fn plate_pixel_of(tab: BrowserTab, edge: [Vector], point: Vector) -> Vector {
  (area, box) = (vector.bounds(edge, 0.0), tab.bounding_box(css(".place canvas")))
  size = area.high - area.low
  scale = min(440.0 / size.x, 320.0 / size.y) * box.width / 480.0
  at(box.width, box.height) / 2.0 + (point - (area.low + area.high) / 2.0) * scale
}

test "a scrap that was swept off an earlier board keeps its shape and that board's writing" {
  set_time_limit(5m)
  tab = open_desk()

  // It's an L, with the bee at its corner. The sixty scraps after it have swept it away.
  corner = roundel_of(:bee).middle - 22 * grid.columns - 22
  spots: List<grid.Spot> = List
    .filled_by(60 * 70, i => grid.Spot(corner + i / 60 * grid.columns + i % 60))
    .filter(spot => spot / grid.columns < 62 or spot % grid.columns < 190)
  edge = outline.trace(outline.whole_board, 0, spot => spots.has(spot))
  points = List.filled_by(900, i => grid.center_of(corner + i / 30 * 2 * grid.columns + i % 30 * 2))

  // These are the middles of some pixels of the board, where there's only writing.
  writing = points.filter(it => 116.0 < it.y < 146.0 and 320.0 < it.x < 372.0).map(it => it + 0.5)
  face = writing.map(point => brightness(color_at(tab, point)))
  crumbs = List.filled_by(60, i => Lifted { spots: [250 * grid.columns + 2 * i] })
  lay(tab, desk_with([Lifted { spots }] + crumbs))
  expect fates(tab)[1] == "Bee: rescued" and saved_desk(tab).scraps.all(scrap => scrap.piece > 0)

  tab.click("New board")
  tab.click("Begin")
  tab.reload()
  tab.click("Album")
  wait(200ms)
  tab.screenshot("album-one")
  expect tab.texts(css(".place"))[1] == "Bee {spots.size.with_commas()} cells Board 2"
  expect not tab.is_visible("You’re peeling board 2.")
  outer = edge.flat_map(it => it)
  origin = plate_pixel_of(tab, outer, Vector {})
  scale = plate_pixel_of(tab, outer, at(1.0, 0.0)).x - origin.x
  for point in points {
    if outer.any(near => near.distance_to(point) < 2.0) { continue }
    pixel = origin + point * scale
    expect (tab.color_at(css(".place canvas"), pixel.x, pixel.y).a > 240) == encloses(edge, point)
  }

  shown = writing
    .map(it => origin + it * scale)
    .map(it => { brightness(tab.color_at(css(".place canvas"), it.x, it.y)) })

  expect correlation(face, shown) > 0.6
}

test "every place of a full album can be reached, in a small window too" {
  set_time_limit(5m)
  (width, height) = each((320, 320), (390, 800), (1280, 780))
  tab = open_desk()
  tab.resize(width, height)
  lay(tab, desk_with(List.filled_by(6, i => whole_page(i))))
  lay(tab, desk_with([scrap_round([:snail], 3, 1500)], seed: 3))
  tab.click("Album")
  wait(1s)
  tab.screenshot("album-{width}")
  expect tab.texts(css(".place strong")) == Creature.all.map(it => Text(it.title))
  sheet = tab.bounding_box(css(".album"))
  expect sheet.x >= 0.0 and sheet.x + sheet.width <= F64(width)
  expect sheet.y >= 0.0 and sheet.y + sheet.height <= F64(height)
  expect not tab.overflows_horizontally(css(".album"))
  for i in 1..=12 {
    place = css(".place:nth-child({i})")
    tab.scroll_by(css(".album"), 0.0, tab.bounding_box(place).y - sheet.y - 8.0)
    box = tab.bounding_box(place)
    expect box.y >= sheet.y and box.y + box.height <= sheet.y + sheet.height
    expect tab.color_at(css(".place:nth-child({i}) canvas"), box.width / 2.0, 50.0).a == 255
  }

  tab.click("Close")
  expect not tab.is_visible(css(".album"))
}
