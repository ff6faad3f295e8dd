import ./paste { Paste }
import ./vector

// Peels the first `count` cells of a layer, with the whole board soaked.
fn peel(edit board: Board, layer: grid.Layer, count: Int) {
  var paste = Paste { seed: 1 }
  for x in 0..=760 by 38 {
    for y in 0..=540 by 36 { paste.damp.soak(vector.at(F64(x), F64(y)), 1.0) }
  }

  piece = board.add_piece(layer)
  for spot in 0..count { _ = board.pull(piece, spot, paste, 0) }
}

test "each leaf has its own share, and is found through the one above" {
  var board = Board()
  expect Leaf.all.filter(leaf => is_found(board, leaf)) == [Leaf.herbal]
  peel(edit board, 0, 51_300)
  peel(edit board, 1, 3)
  expect Leaf.all.map(leaf => percent_of(board, leaf)) == [50, 1, 0, 0, 0, 0, 0]
  expect Leaf.all.filter(leaf => is_found(board, leaf)) == [Leaf.herbal, :sea_chart, :almanac]
}

test "the gilded board is as bare as the last page is peeled" {
  var board = Board()
  for layer in 0..layer_count { peel(edit board, layer, 10_260 - 1026 * layer) }
  expect Leaf.all.map(leaf => percent_of(board, leaf)) == [10, 9, 8, 7, 6, 5, 5]
  expect is_found(board, :gilded_board)
}
