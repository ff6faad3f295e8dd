import test_tabs { BrowserTab, TestColor, wait }
import ../helpers { color_at, flick, flick_twin, open_desk, pull }
import ../rules/desk { Desk }
import ../rules/grid
import ../rules/opening
import ../rules/outline { encloses }

with test_tabs

fn flick_both(tab: BrowserTab, edit twin: Desk, from: Vector, to: Vector) {
  flick(tab, from, to)
  flick_twin(edit twin, from, to)
}

fn color_of(tab: BrowserTab, point: Vector) -> TestColor { color_at(tab, point.x, point.y) }

// The middles of pixels, `spacing` apart, all over the rectangle round some points.
fn pixels_over(points: [Vector], spacing: Int) -> List<Vector> {
  area = bounds(points, 6.0)
  var pixels = List<Vector>()
  for x in area.low.x.to_int_clamped(-999, 999)..area.high.x.to_int_clamped(-999, 999) by spacing {
    for y in area.low.y.to_int_clamped(-999, 999)..area.high.y.to_int_clamped(
      -999,
      999,
    ) by spacing {
      pixels.push(at(F64(x) + 0.5, F64(y) + 0.5))
    }
  }

  pixels
}

test "a scrap that's held flat over the desk has the shape of its hole" {
  set_time_limit(5m)
  tab = open_desk()
  var twin = opening.picked_at(2)

  // The last of these strips is torn from the almanac's rim, right beside another.
  for y in [250.0, 300.0, 250.0, 300.0, 250.0, 300.0] {
    flick_both(tab, edit twin, at(-10.0, y), at(900.0, y))
  }

  wait(2s)
  twin.advance(30.0)
  scrap = twin.scraps[twin.scraps.size - 1]
  piece = twin.board.pieces[scrap.piece]
  cells = Set.of(piece.spots)
  hole = outline.trace(outline.whole_board, 2, spot => cells.has(spot))
  expect piece.layer == 2

  // It's held this far from its hole, where the desk is bare.
  shift = at(-180.0, -120.0)
  hand = scrap.pose.anchor.middle + shift
  pull(tab, (scrap.lie.position.x, scrap.lie.position.y), (hand.x, hand.y), 1)
  wait(2s)

  // Only parchment is opaque. The pixels that an edge passes through could go either way.
  edge = hole.flat_map(it => it)
  var pixels = pixels_over(edge, 7)
  for i in 0..edge.size by 2 {
    for step in [at(-2.0, 0.0), at(2.0, 0.0), at(0.0, -2.0), at(0.0, 2.0)] {
      near = edge[i] + step
      pixels.push(at(near.x.floor() + 0.5, near.y.floor() + 0.5))
    }
  }

  var inside = 0, in_neighbor = 0
  for pixel in pixels.filter(pixel => edge.all(point => point.distance_to(pixel) > 1.5)) {
    is_inside = encloses(hole, pixel)
    expect (color_of(tab, pixel + shift).a > 240) == is_inside
    if is_inside {
      inside += 1
    } else if grid.spot_at(pixel) is some(spot) and not twin.board.is_stuck(2, spot) {
      in_neighbor += 1
    }
  }

  expect inside > 100 and in_neighbor > 20
}
