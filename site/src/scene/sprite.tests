import test_tabs { BrowserTab, TestColor, css, wait }
import ../helpers/colors { brightness, color_at, correlation }
import ../helpers/measures { encloses }
import ../helpers/play
import ../helpers/tabs { canvas, flick, open_desk, pull }
import ../rules/desk { Desk }
import ../rules/grid
import ../rules/opening

with test_tabs

fn flick_both(tab: BrowserTab, edit twin: Desk, from: Vector, to: Vector) {
  flick(tab, from, to)
  play.flick(edit twin, from, to)
}

// The middles of pixels, `spacing` apart, all over the rectangle round some points.
fn pixels_over(points: [Vector], spacing: Int) -> List<Vector> {
  area = bounds(points, 6.0)
  var pixels = List<Vector>()
  for x in area.low.x.to_int_clamped(-999, 999)..area.high.x.to_int_clamped(-999, 999) by spacing {
    for y in area.low.y.to_int_clamped(-999, 999)..area.high.y.to_int_clamped(
      -999,
      999,
    ) by spacing {
      pixels.push(at(F64(x) + 0.5, F64(y) + 0.5))
    }
  }

  pixels
}

test "a scrap that's held flat over the desk has the shape of its hole" {
  set_time_limit(5m)
  tab = open_desk()
  var twin = opening.picked_at(2)

  // The last of these strips is torn from the almanac's rim, right beside another.
  for y in [250.0, 300.0, 250.0, 300.0, 250.0, 300.0] {
    flick_both(tab, edit twin, at(-10.0, y), at(900.0, y))
  }

  wait(2s)
  twin.advance(30.0)
  scrap = twin.scraps[twin.scraps.size - 1]
  piece = twin.board.pieces[scrap.piece]
  cells = Set.of(piece.spots)
  hole = outline.trace(outline.whole_board, 2, spot => cells.has(spot))
  expect piece.layer == 2

  // It's held this far from its hole, where the desk is bare.
  shift = at(-180.0, -120.0)
  hand = scrap.pose.anchor.middle + shift
  pull(tab, scrap.lie.position, hand, 1)
  wait(2s)

  // Only parchment is opaque. The pixels that an edge passes through could go either way.
  edge = hole.flat_map(it => it)
  var pixels = pixels_over(edge, 7)
  for i in 0..edge.size by 2 {
    for step in [at(-2.0, 0.0), at(2.0, 0.0), at(0.0, -2.0), at(0.0, 2.0)] {
      near = edge[i] + step
      pixels.push(at(near.x.floor() + 0.5, near.y.floor() + 0.5))
    }
  }

  var inside = 0, in_neighbor = 0
  for pixel in pixels.filter(pixel => edge.all(point => point.distance_to(pixel) > 1.5)) {
    is_inside = encloses(hole, pixel)
    expect (color_at(tab, pixel + shift).a > 240) == is_inside
    if is_inside {
      inside += 1
    } else if grid.spot_at(pixel) is some(spot) and not twin.board.is_stuck(2, spot) {
      in_neighbor += 1
    }
  }

  expect inside > 100 and in_neighbor > 20
}

// Pulls up a flap in two goes, and compares its underside with the face that it had.
fn mirrored_likeness(tab: BrowserTab, edit twin: Desk, from: Vector, by: Vector) -> F64 {
  var after = copy twin
  stops = [from, from + by * 0.5, from + by]
  for i in 0..2 { play.flick(edit after, stops[i], stops[i + 1]) }
  after.advance(30.0)
  flap = after.flaps[after.flaps.size - 1]

  // Each pixel of the flap's flat part, with the point of the page that belongs there.
  var pairs = List<(Vector, Vector)>()
  for pixel in pixels_over([stops[1] - 40.0, stops[1] + 40.0, stops[2]], 3) {
    origin = flap.pose().origins_of(pixel).first() else continue
    around = grid.spots_around(origin, 4)
    is_inside = around.size == 81 and around.all(spot => {
      after.board.taker(flap.strip.layer, spot) == flap.strip.piece
    })

    if is_inside and flap.fold.ahead(origin) < -30.0 { pairs.push((pixel, origin)) }
  }

  expect pairs.size > 100
  sample = List.filled_by(100, i => pairs[i * pairs.size / 100])
  face = sample.map(((_, origin)) => brightness(color_at(tab, origin)))
  for i in 0..2 { flick_both(tab, edit twin, stops[i], stops[i + 1]) }
  wait(1s)
  twin.advance(30.0)
  correlation(face, sample.map(((pixel, _)) => brightness(color_at(tab, pixel))))
}

test "the ink is mirrored on a flap that's pulled up, down or at a slant" {
  set_time_limit(5m)
  tab = open_desk()
  var twin = opening.picked_at(2)
  for (from, by) in [
    (at(330.0, -5.0), at(0.0, 340.0)),
    (at(-5.0, 330.0), at(280.0, -170.0)),
    (at(765.0, 150.0), at(-330.0, 150.0)),
    (at(250.0, 545.0), at(-30.0, -300.0)),
  ] {
    expect mirrored_likeness(tab, edit twin, from, by) > 0.75
  }
}

// The outermost pixels of the board's frame, apart from its rounded corners.
fn frame_of(tab: BrowserTab) -> List<TestColor> {
  List
    .filled_by(90, i => F64(i) * 6.0)
    .flat_map(y => { [color_at(tab, at(-17.5, y)), color_at(tab, at(777.5, y))] })
}

test "after many pulls, no scrap lies under the bars or on the frame" {
  set_time_limit(5m)
  tab = open_desk()
  bare_frame = frame_of(tab)

  // Each strip is let go in a corner of the window, or just over the frame.
  for i in 0..22 {
    (from, to) = match i % 4 {
      0 => (at(-10.0, 150.0 + 14.0 * F64(i)), at(1010.0, -100.0))
      1 => (at(770.0, 20.0 * F64(i)), at(-255.0, -100.0))
      2 => (at(-10.0, 520.0 - 14.0 * F64(i)), at(790.0, 660.0))
      else => (at(770.0, 400.0 - 15.0 * F64(i)), at(-20.0, 500.0))
    }

    flick(tab, from, to)
  }

  wait(3s)
  expect frame_of(tab) == bare_frame

  // A shadow may reach past these lines, but parchment would be opaque.
  (header, footer) = (tab.bounding_box(css("header")), tab.bounding_box(css("footer")))
  for y in [header.y + header.height - 1.0, footer.y] {
    for x in 0..1280 by 4 { expect tab.color_at(canvas(), F64(x), y).a < 250 }
  }

  for x in [0.0, 1279.0] {
    for y in 0..780 by 6 { expect tab.color_at(canvas(), x, F64(y)).a < 250 }
  }
}

test "a curled scrap is drawn where its pose puts it" {
  set_time_limit(5m)
  tab = open_desk()
  twin = opening.picked_at(2)
  for scrap in twin.scraps {
    hole = outline.of_piece(twin.board, scrap.piece)
    edge = hole.flat_map(it => it).map(point => scrap.pose.landing_of(point))
    for pixel in pixels_over(edge, 7) {
      // The pixels that an edge passes near could go either way.
      covered = [at(2.0, 0.0), at(-2.0, 0.0), at(0.0, 2.0), at(0.0, -2.0), at(0.0, 0.0)].count(
        step => {
          scrap.pose.origins_of(pixel + step).any(origin => encloses(hole, origin))
        }
      )

      if 0 < covered < 5 { continue }
      expect (color_at(tab, pixel).a > 240) == (covered == 5)
    }
  }
}
