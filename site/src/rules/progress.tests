import ../helpers/samples { soaked_paste }

// Peels the first `count` cells of a layer, with the whole board soaked.
fn peel(edit board: Board, layer: grid.Layer, count: Int) {
  (piece, paste) = (board.add_piece(layer), soaked_paste(1))
  for spot in 0..count { _ = board.pull(piece, spot, paste, 0) }
}

test "each leaf has its own share, and is found through the one above" {
  var board = Board()
  expect Leaf.all.filter(leaf => is_found(board, leaf)) == [Leaf.herbal]
  peel(edit board, 0, 51_300)
  peel(edit board, 1, 3)
  expect Leaf.all.map(leaf => percent_of(board, leaf)) == [50, 1, 0, 0, 0, 0, 0]
  expect Leaf.all.filter(leaf => is_found(board, leaf)) == [Leaf.herbal, :sea_chart, :almanac]
}

test "the gilded board is as bare as the last page is peeled" {
  var board = Board()
  for layer in 0..layer_count { peel(edit board, layer, 10_260 - 1026 * layer) }
  expect Leaf.all.map(leaf => percent_of(board, leaf)) == [10, 9, 8, 7, 6, 5, 5]
  expect is_found(board, :gilded_board)
}

test "the sun is uncovered once the last page is off its face, down to the mouth" {
  (rows_peeled, is_uncovered) = each((135, false), (155, false), (164, true))
  var board = Board()
  for layer in 0..layer_count - 1 { peel(edit board, layer, 175 * 380) }
  expect not is_sun_uncovered(board)
  peel(edit board, layer_count - 1, rows_peeled * 380)
  expect is_sun_uncovered(board) == is_uncovered
}
