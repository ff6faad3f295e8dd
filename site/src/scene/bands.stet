// Works out how each band of a bent piece is seen and lit.
import math
import ../rules/fold
import ../rules/pose { Joint, Pose }
import ../rules/vector { Vector, at }

// The lamp is above the desk, toward the top left.
const toward_lamp = at(-0.3, -0.45)
const lamp_height = 0.84

// `start` and `end` are where the band's two sides are seen, in line with the anchor's middle.
pub data Band { first: Joint, second: Joint, start: Vector, end: Vector, shows_underside: Bool }

// The bands of a piece that stretches from `low` to `high` along its pose, in that order.
pub fn between(pose: Pose, low: F64, high: F64) -> List<Band> {
  var bands = List<Band>()
  for i in 1..pose.joints.size {
    (before, after) = (pose.joints[i - 1], pose.joints[i])
    if after.along <= low or before.along >= high { continue }
    first = joint_at(before, after, max(before.along, low))
    second = joint_at(before, after, min(after.along, high))
    (start, end) = (pose.seen_at(first, 0.0), pose.seen_at(second, 0.0))
    shows_underside = (end - start).dot(pose.place.heading) < 0.0
    bands.push(Band { first, second, start, end, shows_underside })
  }

  bands
}

fn joint_at(before: Joint, after: Joint, along: F64) -> Joint {
  share = (along - before.along) / (after.along - before.along)
  Joint {
    along,
    offset: before.offset + (after.offset - before.offset) * share,
    height: before.height + (after.height - before.height) * share,
    tilt: before.tilt + (after.tilt - before.tilt) * share,
  }
}

// How much brighter the side that shows is at a joint than a flat page would be. It's negative in
// the shade.
pub fn Band.light_at(self, joint: Joint, heading: Vector) -> F64 {
  on_face = joint.tilt.cos() * lamp_height - joint.tilt.sin() * toward_lamp.dot(heading)
  from_lamp = (if @shows_underside { -on_face } else { on_face }) - lamp_height

  // A steep band faces the dark room, whichever way it leans.
  from_lamp - 0.4 * joint.tilt.sin().powi(2)
}

test "a piece that's doubled back shows its face up to the bend, and its underside after it" {
  line = fold.Fold { middle: at(0.0, 0.0), heading: at(1.0, 0.0) }
  joints = pose.bend(50.0, 90.0, along => (along / 10.0).clamp(0.0, math.pi))
  bands = between(Pose { anchor: line, place: line, joints }, -20.0, 60.0)
  (first, last) = (bands[0], bands[bands.size - 1])
  expect first.first.along == -20.0 and not first.shows_underside
  expect last.second.along == 60.0 and last.shows_underside
  expect first.light_at(first.first, line.heading) == 0.0
  expect bands.any(band => band.light_at(band.first, line.heading) < -0.5)
}
