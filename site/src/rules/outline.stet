// Turns cells into the ragged line that's drawn round them. Each point depends only on the cells
// beside it, so a scrap and its hole get the same edge.
import extra/perlin { Noise }
import ./board { Board }
import ./grid { Layer, Spot }
import ./vector { Vector, at, ramp }

// A closed line. A shape is the inside of an odd number of its loops.
pub type Loop = List<Vector>

// A rectangle of cells, which stops short of `right` and `bottom`.
pub data Region { left: Int, top: Int, right: Int, bottom: Int }

pub const whole_board = Region { left: 0, top: 0, right: grid.columns, bottom: grid.rows }

// The smallest region that holds these spots.
pub fn region_of(spots: [Spot]) -> Region {
  var region = Region { left: grid.columns, top: grid.rows, right: 0, bottom: 0 }
  for spot in spots {
    (column, row) = (spot % grid.columns, spot / grid.columns)
    region.left = min(region.left, column)
    region.top = min(region.top, row)
    region.right = max(region.right, column + 1)
    region.bottom = max(region.bottom, row + 1)
  }

  region
}

pub fn Region.grown(self, by: Int) -> Region {
  Region { left: @left - by, top: @top - by, right: @right + by, bottom: @bottom + by }
}

// The edge of a flap or a scrap, where it lay on the board.
pub fn of_piece(board: Board, number: Size) -> List<Loop> {
  piece = board.pieces[number]
  trace(region_of(piece.spots), piece.layer, spot => board.taker(piece.layer, spot) == number)
}

// The edges of what's left of a page in a region, and so of its holes.
pub fn of_page(board: Board, layer: Layer, region: Region) -> List<Loop> {
  trace(region, layer, spot => board.is_stuck(layer, spot))
}

// The edges of the cells in `region` that `has` picks out.
pub fn trace(region: Region, layer: Layer, has: fn(Spot) -> Bool) -> List<Loop> {
  var mask = Mask(region)
  for row in max(region.top, 0)..min(region.bottom, grid.rows) {
    for column in max(region.left, 0)..min(region.right, grid.columns) {
      if has(row * grid.columns + column) { mask.cells[mask.index(column, row)] = inside }
    }
  }

  var loops = List<Loop>()
  for row in region.top..region.bottom {
    for column in region.left..region.right {
      if mask.cells[mask.index(column, row)] == inside and not mask.has(column, row - 1) {
        loops.push(smoothed(mask.walk_round(column, row)).map(point => roughened(point, layer)))
      }
    }
  }

  loops
}

const outside: u8 = 0
const inside: u8 = 1
const top_side_walked: u8 = 2

// A copy of a region, with a border of cells that are outside.
type Mask { region: Region, cells: List<u8> }

fn Mask.new(region: Region) -> Mask {
  size = max(region.right - region.left + 2, 0) * max(region.bottom - region.top + 2, 0)
  Mask { region, cells: List.filled(size, outside) }
}

fn Mask.index(self, column: Int, row: Int) -> Int {
  (row - @region.top + 1) * (@region.right - @region.left + 2) + column - @region.left + 1
}

fn Mask.has(self, column: Int, row: Int) -> Bool { @cells[@index(column, row)] != outside }

// Walks from corner to corner with the shape on the right hand, starting along the top of a cell,
// and returns the middle of each side that it passes.
fn Mask.walk_round(edit self, column: Int, row: Int) -> Loop {
  var points = Loop(), x = column, y = row, dx = 1, dy = 0
  loop {
    if dx == 1 { @cells[@index(x, y)] = top_side_walked }
    points.push(at(F64(2 * x + dx), F64(2 * y + dy)) * (grid.cell_size / 2.0))
    x += dx
    y += dy
    has_ahead_right = @has(x + (dx - dy - 1) / 2, y + (dy + dx - 1) / 2)
    has_ahead_left = @has(x + (dx + dy - 1) / 2, y + (dy - dx - 1) / 2)
    if not has_ahead_right { (dx, dy) = (-dy, dx) } else if has_ahead_left { (dx, dy) = (dy, -dx) }

    if x == column and y == row and dx == 1 { return points }
  }
}

fn smoothed(points: [Vector]) -> Loop {
  count = points.size
  List.filled_by(count, i => {
    (points[(i + count - 1) % count] + points[i] * 2.0 + points[(i + 1) % count]) / 4.0
  })
}

const fraying = Noise { grid_spacing: 5.0 }
const trimming = Noise { grid_spacing: 130.0, octaves: 2 }

fn roughened(point: Vector, layer: Layer) -> Vector {
  fray = 0.6 * fraying.sample(point.x + 1000.0 * F64(layer), point.y)
  if grid.depth_inside(point) > rim { return point + fray }
  outward = at(outwardness(point.x, grid.board_width), outwardness(point.y, grid.board_height))
  point + outward * jut_at(point, layer) + fray * 0.5
}

// Each page was trimmed a little larger than the one above, so the stack shows at the rim.
fn jut_at(point: Vector, layer: Layer) -> F64 {
  1.5 + 1.7 * F64(layer) + 1.5 * trimming.sample(point.x + 1000.0 * F64(layer), point.y)
}

// The spot of a page that's drawn at a point. Those at the rim are stretched out past the grid.
pub fn spot_drawn_at(point: Vector, layer: Layer) -> Spot? {
  nearest =
    at(point.x.clamp(0.0, grid.board_width - 1.0), point.y.clamp(0.0, grid.board_height - 1.0))
  if grid.depth_inside(point) < -jut_at(nearest, layer) { none } else { grid.spot_at(nearest) }
}

const rim = 5.0

// This is -1 at the start of a side and 1 at its end, and 0 away from the rim.
fn outwardness(position: F64, side: F64) -> F64 {
  ramp(position, side - rim, side) - ramp(position, rim, 0.0)
}
