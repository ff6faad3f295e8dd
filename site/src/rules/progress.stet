// How far the peeling has got.
import ./board { Board }
import ./grid { Spot, board_middle, layer_count, spot_count }
import ./leaves { Leaf }

// The share of a leaf that has been peeled away. For the gilded board it's the share that's bare.
pub fn percent_of(board: Board, leaf: Leaf) -> Int {
  spec layer = if leaf == :gilded_board { 5 } else { Int(leaf) }
  claim (result * spot_count - board.peeled_count(layer) * 100).abs() < spot_count
  claim (result == 0) == every spot: Spot { board.is_stuck(layer, spot) }
  claim (result == 100) == every spot: Spot { not board.is_stuck(layer, spot) }

  percent(board.peeled_count(min(Int(leaf), layer_count - 1)))
}

// This rounds down, except that one cell is enough to show.
fn percent(cells: Int) -> Int {
  require 0 <= cells <= spot_count
  claim (result == 0) == (cells == 0) and (result == 100) == (cells == spot_count)
  claim (result * spot_count - cells * 100).abs() < spot_count

  if cells == 0 { 0 } else { max(cells * 100 / spot_count, 1) }
}

// A leaf is found once any of the one above it has come up.
pub fn is_found(board: Board, leaf: Leaf) -> Bool {
  claim result == (leaf == :herbal or any spot: Spot { not board.is_stuck(Int(leaf) - 1, spot) })

  Int(leaf) == 0 or board.peeled_count(Int(leaf) - 1) > 0
}

// The sun's eyes, nose and mouth are within this distance of the board's middle.
const face_radius = 56.0

// A speck or two may be left on its face.
pub fn is_sun_uncovered(board: Board) -> Bool {
  if not is_found(board, :gilded_board) { return false }
  specks = grid.spots_around(board_middle, grid.line_at(face_radius)).count(spot => {
    is_on_face = grid.center_of(spot).distance_to(board_middle) <= face_radius
    is_on_face and board.is_stuck(layer_count - 1, spot)
  })

  specks < 30
}
