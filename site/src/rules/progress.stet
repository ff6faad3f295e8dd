// How far the peeling has got.
import ./board { Board }
import ./grid { layer_count, spot_count }
import ./leaves { Leaf }

// The share of a leaf that has been peeled away. For the gilded board it's the share that's bare.
pub fn percent_of(board: Board, leaf: Leaf) -> Int {
  percent(board.peeled_count(min(Int(leaf), layer_count - 1)))
}

// This rounds down, except that one cell is enough to show.
fn percent(cells: Int) -> Int {
  require 0 <= cells <= spot_count
  claim (result == 0) == (cells == 0) and (result == 100) == (cells == spot_count)
  claim (result * spot_count - cells * 100).abs() < spot_count

  if cells == 0 { 0 } else { max(cells * 100 / spot_count, 1) }
}

// A leaf is found once any of the one above it has come up.
pub fn is_found(board: Board, leaf: Leaf) -> Bool {
  Int(leaf) == 0 or board.peeled_count(Int(leaf) - 1) > 0
}
