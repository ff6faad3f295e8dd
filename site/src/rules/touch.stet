// Finds the flap or the scrap that a press takes hold of.
import ./board { Board }
import ./flap { Flap }
import ./grid
import ./outline
import ./pose { Pose }
import ./scrap { Scrap }
import ./vector { Vector }

// A finger may miss a thin piece, or the tip of a corner, by this many cells.
const widest_miss = 7

// The piece that's seen at a point, or else the topmost one that the point has only just missed.
pub fn piece_at(point: Vector, board: Board, flaps: [Flap], scraps: [Scrap]) -> Size? {
  loose = flaps.map(flap => (flap.strip.piece, flap.pose()))
    + scraps.map(scrap => (scrap.piece, scrap.pose))
  if loose.last_where(((piece, pose)) => is_seen_at(point, board, piece, pose)) is some(seen) {
    return seen.0
  }

  loose.last_where(((piece, pose)) => is_near(point, board, piece, pose))?.0
}

fn is_seen_at(point: Vector, board: Board, piece: Size, pose: Pose) -> Bool {
  layer = board.pieces[piece].layer
  pose.origins_of(point).any(origin => {
    outline.spot_drawn_at(origin, layer) is some(spot) and board.taker(layer, spot) == piece
  })
}

fn is_near(point: Vector, board: Board, piece: Size, pose: Pose) -> Bool {
  layer = board.pieces[piece].layer
  pose.origins_of(point).any(origin => {
    grid.spots_around(origin, widest_miss).any(spot => board.taker(layer, spot) == piece)
  })
}
