// The first spot of the top layer whose dry paste is in a range.
fn spot_with_paste(paste: Paste, least: Int, most: Int) -> Spot {
  for spot in 0..spot_count {
    if least <= paste.dry_at(0, spot) <= most { return spot }
  }

  panic("the board has such paste somewhere")
}

test "a cell is stuck, then lifted, and then torn away" {
  var board = Board()
  flap = board.add_piece(0)
  expect board.state(0, 7) == :stuck and board.top_layer(7) == 0
  expect board.pull(flap, 7, Paste { seed: 1 }, 0) == :peeled
  expect board.state(0, 7) == :lifted and board.top_layer(7) == 1
  expect board.pull(flap, 7, Paste { seed: 1 }, 0) == :already_up
  board.tear_away(flap)
  expect board.state(0, 7) == :torn_away and board.state(1, 7) == :stuck
  expect board.pieces == [Piece { layer: 0, spots: [7], is_torn_away: true }]
  expect board.peeled_count(0) == 1 and board.peeled_count(1) == 0
}

test "the layers at a spot only come up from the top down" {
  var board = Board()
  paste = Paste { seed: 1 }
  for layer in 0..layer_count { _ = board.add_piece(layer) }
  for layer in 0..layer_count {
    for below in layer + 1..layer_count { expect board.pull(below, 7, paste, 0) == :covered }
    expect board.pull(layer, 7, paste, 0) == :peeled
  }

  expect board.top_layer(7) is none
}

test "paste that's exactly as strong as the sheet tears it" {
  var board = Board()
  paste = Paste { seed: 1 }
  flap = board.add_piece(0)
  expect board.pull(flap, spot_with_paste(paste, 100, 100), paste, 0) == :torn
  expect board.pull(flap, spot_with_paste(paste, 99, 99), paste, 0) == :peeled
}

test "a yank tears where a slow pull peels" {
  var board = Board()
  paste = Paste { seed: 1 }
  (flap, spot) = (board.add_piece(0), spot_with_paste(paste, 60, 70))
  expect board.pull(flap, spot, paste, 100) == :torn
  expect board.pull(flap, spot, paste, 10) == :peeled
}

test "a stubborn cell peels once it's soaked" {
  var board = Board(), paste = Paste { seed: 1 }
  (flap, spot) = (board.add_piece(0), spot_with_paste(paste, 200, 240))
  expect board.pull(flap, spot, paste, 0) == :torn
  paste.damp.soak(grid.center_of(spot), 0.5)
  expect board.pull(flap, spot, paste, 0) == :peeled
}

// Each entry is a layer, a spot and the piece that took that cell.
fn holes_at(taken: [(Layer, Spot, Size)]) -> List<List<Size?>> {
  var holes = copy Board().holes
  for (layer, spot, number) in taken { holes[layer][spot] = number }
  holes
}

test "a board is put together from its holes, though a piece lay under a later one" {
  // Piece 1 is a U, so its cells aren't joined in the order of their spots.
  holes = holes_at([(0, 0, 1), (0, 2, 1), (0, 380, 1), (0, 381, 1), (0, 382, 1), (1, 2, 0)])
  board = Board.with_holes(holes, [1, 0]) else panic("it keeps the rules")
  expect board.holes == holes and board.pieces.map(piece => piece.layer) == [1, 0]
  expect board.pieces.map(piece => piece.spots) == [[2], [0, 380, 381, 382, 2]]
}

test "holes that break a rule make no board" {
  // A cell is up under a stuck one.
  expect Board.with_holes(holes_at([(0, 7, 0), (1, 7, 1), (1, 8, 1)]), [0, 1]) is none

  // A piece is in two parts, which meet at a corner or are at the ends of two rows.
  expect Board.with_holes(holes_at([(0, 7, 0), (0, 388, 0)]), [0]) is none
  expect Board.with_holes(holes_at([(0, 379, 0), (0, 380, 0)]), [0]) is none

  // A piece is of two layers, isn't listed, or has no cells.
  expect Board.with_holes(holes_at([(0, 7, 0), (1, 7, 0)]), [0]) is none
  expect Board.with_holes(holes_at([(0, 7, 1)]), [0]) is none
  expect Board.with_holes(holes_at([(0, 7, 0)]), [0, 0]) is none

  // A layer is missing, or is short.
  expect Board.with_holes(holes_at([])[1..], []) is none
  expect Board.with_holes(holes_at([]).map(layer => layer[1..].list()), []) is none
}
