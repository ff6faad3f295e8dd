// A fingernail that's dragged over the board, feeling for something to lift.
import ./board { Board }
import ./grid { Spot, cell_size }
import ./vector { Vector }

const stride = 5.0

// The nail catches an edge within this many cells.
const catching_cells = 8

// Where there's no edge, this much scraping digs one up.
const digging_distance = 70.0

// `scratch` is the line that it has drawn on the page since it last caught.
pub type Nail { pub readonly position: Vector, pub readonly scratch: List<Vector> = [] }

pub data Catch { spot: Spot, heading: Vector }

pub fn Nail.new(position: Vector) -> Nail { Nail { position } }

// Moves toward `hand`, but stops at the first thing that it catches.
pub fn Nail.scrape(edit self, board: Board, hand: Vector) -> Catch? {
  while @position.distance_to(hand) >= stride {
    heading = try (hand - @position).direction()
    @position += heading * stride
    if (edge_near(board, @position, heading) else @dig(board)) is some(spot) {
      @scratch.clear()
      return Catch { spot, heading }
    }
  }

  none
}

fn Nail.dig(edit self, board: Board) -> Spot? {
  spot = grid.spot_at(@position)
  if spot is some(under) and board.top_layer(under) is not none {
    @scratch.push(@position)
  } else {
    @scratch.clear()
  }

  if F64(@scratch.size) * stride >= digging_distance { spot } else { none }
}

// The nearest exposed cell at an edge that faces the nail as it moves along `heading`.
fn edge_near(board: Board, position: Vector, heading: Vector) -> Spot? {
  edges = grid.spots_around(position, catching_cells).filter(spot => {
    (grid.center_of(spot) - position).dot(heading) < stride and faces(board, spot, heading)
  })

  edges.min_by(spot => grid.center_of(spot).distance_to(position))
}

fn faces(board: Board, spot: Spot, heading: Vector) -> Bool {
  layer = board.top_layer(spot) else return false
  behind = grid.spot_at(grid.center_of(spot) - heading * (cell_size * 1.2)) else return true
  not board.is_stuck(layer, behind)
}
