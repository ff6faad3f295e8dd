// The board is a stack of layers, each cut into the same grid of square cells. A spot is a place in
// that grid, so a layer and a spot together name one cell.
import ./vector { Vector, at }

pub const layer_count = 6
pub const columns = 380
pub const rows = 270
pub const spot_count = columns * rows

// Lengths are in desk units, which are about a pixel on a laptop. The board's top left corner is at
// zero.
pub const cell_size = 2.0
pub const board_width = F64(columns) * cell_size
pub const board_height = F64(rows) * cell_size
pub const board_middle = at(board_width / 2.0, board_height / 2.0)

// Layer 0 is the newest page, on top.
pub type Layer = Int where 0 <= it < layer_count
pub type Spot = Int where 0 <= it < spot_count

pub fn spot_in(column: Int, row: Int) -> Spot? {
  if 0 <= column < columns and 0 <= row < rows { row * columns + column } else { none }
}

// The column or the row that a coordinate falls in, which may be off the board.
pub fn line_at(coordinate: F64) -> Int {
  (coordinate / cell_size).floor().to_int_clamped(-100_000, 100_000)
}

pub fn spot_at(point: Vector) -> Spot? { spot_in(line_at(point.x), line_at(point.y)) }

pub fn center_of(spot: Spot) -> Vector {
  at(F64(spot % columns) + 0.5, F64(spot / columns) + 0.5) * cell_size
}

pub spec fn share_a_side(first: Int, second: Int) -> Bool {
  (first % columns - second % columns).abs() + (first / columns - second / columns).abs() == 1
}

// The spots that share a side with this one.
pub fn neighbors_of(spot: Spot) -> List<Spot> {
  claim every neighbor in result { share_a_side(spot, neighbor) }

  (column, row) = (spot % columns, spot / columns)
  [(-1, 0), (1, 0), (0, -1), (0, 1)].filter_map(((across, down)) => {
    spot_in(column + across, row + down)
  })
}

// All of the spots that `has` picks out and that are joined to `first`, side to side.
pub fn patch_from(first: Spot, edit is_seen: List<Bool>, has: fn(Spot) -> Bool) -> List<Spot> {
  var patch: List<Spot> = [first], done = 0
  is_seen[first] = true
  while done < patch.size {
    for neighbor in neighbors_of(patch[done]) {
      if is_seen[neighbor] or not has(neighbor) { continue }
      is_seen[neighbor] = true
      patch.push(neighbor)
    }

    done += 1
  }

  patch
}

// The spots in a square that extends this many cells to each side of a point.
pub fn spots_around(point: Vector, cells: Int) -> List<Spot> {
  (column, row) = (line_at(point.x), line_at(point.y))
  var spots = List<Spot>()
  for down in -cells..=cells {
    for across in -cells..=cells {
      spots.push(spot_in(column + across, row + down) else continue)
    }
  }

  spots
}

// How far a point is inside the board's nearest side. It's negative outside.
pub fn depth_inside(point: Vector) -> F64 {
  min(min(point.x, board_width - point.x), min(point.y, board_height - point.y))
}

expect spot_at(at(-0.1, 5.0)) is none and spot_at(at(760.0, 5.0)) is none
expect spot_at(at(5.0, 3.0)) == 382 and center_of(382) == at(5.0, 3.0)
expect neighbors_of(379) == [378, 759]
expect spots_around(at(-1.0, 0.0), 1) == [0, 380]
expect depth_inside(at(750.0, 100.0)) == 10.0
