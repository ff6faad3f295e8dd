// A flap is a lever. If it's held near its fold, a small move of the hand asks the far end of the
// crease to swing a long way. So the hand's own travel limits how far the flap may peel.
import ./grid { Spot, cell_size }
import ./vector { Vector, at, ramp }

pub const leeway = 3.0 * cell_size

// Where the ends of a flap's crease lay as the hand took hold of it, and where the hand was.
pub data Hold { ends: [Vector; 2], hand: Vector }

// All that's within `distance` of the line between `ends`.
pub data Reach { ends: [Vector; 2], distance: F64 }

// This goes by the straight line to `hand`, so that trembling on the spot adds up to nothing.
pub fn Hold.reach(self, hand: Vector) -> Reach {
  Reach { ends: @ends, distance: @hand.distance_to(hand) + leeway }
}

pub fn Reach.has(self, spot: Spot) -> Bool {
  (line, offset) = (@ends[1] - @ends[0], grid.center_of(spot) - @ends[0])
  offset.distance_to(line * ramp(offset.dot(line), 0.0, line.dot(line))) <= @distance
}

// The crease runs from column 50 to column 70 of row 50, and the hand has gone 5 cells.
test "a hold reaches 3 cells further than the hand has gone, to each side and past each end" {
  hold = Hold { ends: [at(101.0, 101.0), at(141.0, 101.0)], hand: at(0.0, 0.0) }
  reach = hold.reach(at(6.0, 8.0))
  for (column, row) in [(60, 58), (60, 42), (42, 50), (78, 50)] {
    expect reach.has(row * grid.columns + column)
  }

  for (column, row) in [(60, 59), (60, 41), (41, 50), (79, 50), (78, 51)] {
    expect not reach.has(row * grid.columns + column)
  }
}
