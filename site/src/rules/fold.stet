import json { Json }
import ./vector { Vector }

// A straight line that a flap is folded over. `heading` is a unit vector at right angles to it, and
// points the way that the flap falls.
pub data Fold { middle: Vector, heading: Vector }
pub Fold is Json

// How far a point is past the line. The part of a flap that turns over is where this is negative.
pub fn Fold.ahead(self, point: Vector) -> F64 { (point - @middle).dot(@heading) }

// How far a point is to the right of the middle, along the line.
pub fn Fold.aside(self, point: Vector) -> F64 { (point - @middle).dot(@heading.rightward()) }

pub fn Fold.mirror(self, point: Vector) -> Vector { point - @heading * (2.0 * @ahead(point)) }

// The fold that lays one point on another.
pub fn between(from: Vector, to: Vector) -> Fold? {
  Fold { middle: (from + to) / 2.0, heading: try (to - from).direction() }
}

test "a fold lays the gripped point under the hand" {
  (grip, hand) = (vector.at(10.0, 20.0), vector.at(70.0, 100.0))
  fold = between(grip, hand) else panic("the points differ")
  expect fold.mirror(grip).distance_to(hand) < 1e-9
  expect fold.ahead(grip).is_near(-50.0, 1e-9) and fold.aside(grip).is_near(0.0, 1e-9)
}
