import ./board { Board }
import ./paste { Paste }
import ./strip

fn encloses(loops: [Loop], point: Vector) -> Bool {
  var crossings = 0
  for points in loops {
    for i, a in points {
      b = points[(i + 1) % points.size]
      if (a.y > point.y) == (b.y > point.y) { continue }
      if point.x < a.x + (b.x - a.x) * (point.y - a.y) / (b.y - a.y) { crossings += 1 }
    }
  }

  crossings % 2 == 1
}

// Each of the 16 bits stands for a block of four cells by four, so there are islands and holes.
test "an outline goes round just the cells that were picked" (blocks: u16, layer: Layer) {
  region = Region { left: 100, top: 40, right: 116, bottom: 56 }
  loops = trace(region, layer, spot => {
    block = (spot / 380 - 40) / 4 * 4 + (spot % 380 - 100) / 4
    (blocks >> block) & 1 == 1
  })

  for block in 0..16 {
    middle = at(204.0 + F64(block % 4) * 8.0, 84.0 + F64(block / 4) * 8.0)
    expect encloses(loops, middle) == ((blocks >> block) & 1 == 1)
  }

  expect not encloses(loops, at(196.0, 90.0)) and not encloses(loops, at(210.0, 116.0))
}

test "no cells have no outline" {
  expect trace(region_of([]), 0, _ => true).is_empty()
  expect trace(whole_board, 0, _ => false).is_empty()
}

test "a scrap is drawn with the very edge of its hole" {
  var board = Board()
  (paste, grip) = (Paste { seed: 2 }, at(101.0, 271.0))
  spot = grid.spot_at(grip) else panic("the point is on the board")
  var flap = strip.begin(edit board, paste, spot, at(1.0, 0.0)) else panic("the paste gives")
  flap.pull(edit board, paste, grip, at(900.0, 271.0), 60)

  scrap = trace(region_of(board.pieces[0].spots), 0, it => board.taker(0, it) == 0)
  [_, hole] = trace(whole_board, 0, it => board.is_stuck(0, it)) else panic("there's one hole")
  expect scrap.size == 1 and scrap[0].size == hole.size and hole.size > 200
  expect scrap[0].all(point => hole.any(other => point.distance_to(other) < 1e-9))
}
