import ../helpers/measures { encloses }
import ../helpers/play
import ../helpers/samples { no_limits, spot_of }
import ./paste { Paste }
import ./strip

// Each of the 16 bits stands for a block of four cells by four, so there are islands and holes.
test "an outline goes round just the cells that were picked" (blocks: u16, layer: Layer) {
  region = Region { left: 100, top: 40, right: 116, bottom: 56 }
  loops = trace(region, layer, spot => {
    block = (spot / 380 - 40) / 4 * 4 + (spot % 380 - 100) / 4
    (blocks >> block) & 1 == 1
  })

  for block in 0..16 {
    middle = at(204.0 + F64(block % 4) * 8.0, 84.0 + F64(block / 4) * 8.0)
    expect encloses(loops, middle) == ((blocks >> block) & 1 == 1)
  }

  expect not encloses(loops, at(196.0, 90.0)) and not encloses(loops, at(210.0, 116.0))
}

test "no cells have no outline" {
  expect trace(region_of([]), 0, _ => true).is_empty()
  expect trace(whole_board, 0, _ => false).is_empty()
}

test "a scrap is drawn with the very edge of its hole" {
  var board = Board()
  (paste, grip) = (Paste { seed: 2 }, at(101.0, 271.0))
  spot = spot_of(grip)
  var flap = strip.begin(edit board, paste, spot, at(1.0, 0.0)) else panic("the paste gives")
  flap.pull(edit board, paste, grip, at(900.0, 271.0), 60, no_limits)

  scrap = of_piece(board, 0)
  [_, hole] = of_page(board, 0, whole_board) else panic("there's one hole")
  expect scrap.size == 1 and scrap[0].size == hole.size and hole.size > 200
  expect scrap[0].all(point => hole.any(other => point.distance_to(other) < 1e-9))
}

// An outline has a point on each side of a cell that doesn't touch another of its cells.
fn open_sides(spots: [Spot]) -> Int {
  cells = Set.of(spots)
  spots.sum(spot => 4 - grid.neighbors_of(spot).count(neighbor => cells.has(neighbor)))
}

fn exactly(point: Vector) -> (u64, u64) { (point.x.ordered_bits(), point.y.ordered_bits()) }

test "on a worn board, each piece is drawn with the edges that its page had round it" (seed: u32) {
  set_time_limit(2m)
  board = play.worn_desk(seed, 14).board
  var point_count = 0, stray_count = 0
  for number, piece in board.pieces {
    points = of_piece(board, number).flat_map(it => it)
    expect points.size == open_sides(piece.spots)

    // Each stretch is either the edge of its hole, or was an edge of the page already.
    (cells, region) = (Set.of(piece.spots), region_of(piece.spots).grown(3))
    mended = trace(region, piece.layer, it => cells.has(it) or board.is_stuck(piece.layer, it))
    edges = (of_page(board, piece.layer, region) + mended).flat_map(it => it)
    known = Set.of(edges.map(exactly))

    // Where the two kinds meet, the corner is rounded off by less than two cells.
    strays = points.filter(point => not known.has(exactly(point)))
    expect strays.all(point => edges.any(other => point.distance_to(other) < 4.0))
    point_count += points.size
    stray_count += strays.size
  }

  expect stray_count * 10 < point_count
}
