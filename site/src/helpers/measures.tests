// What a test reads off a desk. These work their answers out for themselves, and are kept apart
// from the code that they check.
import ../rules/desk { Desk }
import ../rules/grid { Layer, Spot, cell_size, center_of }
import ../rules/outline { Loop }
import ../rules/vector { Vector }

// The layer and the cells of each piece that has come up since `before`. All of them are scraps.
pub fn new_scraps(before: Desk, after: Desk) -> List<(Layer, List<Spot>)> {
  for number in before.board.pieces.size..after.board.pieces.size {
    expect after.scraps.any(scrap => scrap.piece == number)
  }

  after.board.pieces[before.board.pieces.size..].map(piece => (piece.layer, piece.spots.sorted()))
}

// The count of cells in each scrap, from the smallest up.
pub fn scrap_sizes_on(desk: Desk) -> List<Int> {
  desk.scraps.map(scrap => desk.board.pieces[scrap.piece].spots.size).sorted()
}

pub fn lifted_since(before: Desk, after: Desk) -> List<Spot> {
  var spots = List<Spot>()
  for number, piece in after.board.pieces {
    had = Set.of(before.board.pieces.get(number).map(it => copy it.spots) else [])
    spots.append(piece.spots.filter(spot => not had.has(spot)))
  }

  spots
}

// The distance from a point to the nearest part of the line between two others.
pub fn distance_from(ends: [Vector; 2], point: Vector) -> F64 {
  [left, right] = ends
  if (point - left).dot(right - left) <= 0.0 { return point.distance_to(left) }
  if (point - right).dot(left - right) <= 0.0 { return point.distance_to(right) }
  (point - left).dot((right - left).rightward()).abs() / left.distance_to(right)
}

// How far from the fold of the top flap, in cells, anything has come up since.
pub fn furthest_lift(before: Desk, after: Desk) -> F64 {
  ends = before.flaps[before.flaps.size - 1].strip.ends()
  distances = lifted_since(before, after).map(spot => distance_from(ends, center_of(spot)))
  (distances.max() else 0.0) / cell_size
}

pub fn encloses(loops: [Loop], point: Vector) -> Bool {
  var crossings = 0
  for points in loops {
    for i, a in points {
      b = points[(i + 1) % points.size]
      if (a.y > point.y) == (b.y > point.y) { continue }
      if point.x < a.x + (b.x - a.x) * (point.y - a.y) / (b.y - a.y) { crossings += 1 }
    }
  }

  crossings % 2 == 1
}
