import json { Json }

// A position or a direction on the desk, with y pointing down.
pub data Vector { x: F64 = 0.0, y: F64 = 0.0 }
pub Vector is vector
pub Vector is Json

pub fn at(x: F64, y: F64) -> Vector { Vector { x, y } }

// The direction that's `angle` radians clockwise from the right.
pub fn toward(angle: F64) -> Vector { at(angle.cos(), angle.sin()) }

pub fn Vector.dot(self, other: Vector) -> F64 { @x * other.x + @y * other.y }
pub fn Vector.length(self) -> F64 { @dot(self).sqrt() }
pub fn Vector.distance_to(self, other: Vector) -> F64 { (other - self).length() }
pub fn Vector.angle(self) -> F64 { @y.atan2(@x) }

// The direction on the right hand of someone who faces along this one.
pub fn Vector.rightward(self) -> Vector { at(-@y, @x) }

pub fn Vector.turned(self, angle: F64) -> Vector { self * angle.cos() + @rightward() * angle.sin() }

// How far to turn clockwise to face along `other`, from minus pi to pi.
pub fn Vector.angle_to(self, other: Vector) -> F64 { @rightward().dot(other).atan2(@dot(other)) }

// A vector of zero has no direction.
pub fn Vector.direction(self) -> Vector? {
  length = @length()
  if length > 1e-9 { self / length } else { none }
}

pub fn Vector.is_direction(self) -> Bool { (@length() - 1.0).abs() < 1e-6 }

// A rectangle on the desk.
pub data Area { low: Vector, high: Vector }

// The rectangle round some points, with `room` to spare on each side.
pub fn bounds(points: [Vector], room: F64) -> Area {
  require not points.is_empty()

  var low = points[0], high = points[0]
  for point in points {
    low = at(min(low.x, point.x), min(low.y, point.y))
    high = at(max(high.x, point.x), max(high.y, point.y))
  }

  Area { low: low - room, high: high + room }
}

// How much of the remaining way to go in `seconds`, when easing toward something at `rate`.
pub fn easing(rate: F64, seconds: F64) -> F64 { 1.0 - (-rate * seconds).exp() }

// Rises in a straight line from 0 at `from` to 1 at `to`, and is level on either side.
pub fn ramp(value: F64, from: F64, to: F64) -> F64 {
  ((value - from) / (to - from)).clamp(0.0, 1.0)
}

expect at(1.0, 0.0).rightward() == at(0.0, 1.0)
expect at(1.0, 0.0).angle_to(toward(0.5)).is_near(0.5, 1e-9)
expect at(2.0, 0.0).turned(-0.5).distance_to(toward(-0.5) * 2.0) < 1e-9
expect at(0.0, 0.0).direction() is none
expect [ramp(1.0, 2.0, 6.0), ramp(3.0, 2.0, 6.0), ramp(9.0, 2.0, 6.0)] == [0.0, 0.25, 1.0]
