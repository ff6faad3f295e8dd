import math { pi }

const level = Fold { middle: at(100.0, 100.0), heading: at(1.0, 0.0) }

test "a flat piece is carried and turned with its anchor" {
  place = Fold { middle: at(500.0, 40.0), heading: at(0.0, 1.0) }
  pose = Pose { anchor: level, place, joints: bend(30.0, 50.0, _ => 0.0) }
  expect pose.joints.map(joint => joint.offset) == [-30.0, 0.0, 50.0]
  expect pose.origins_of(at(493.0, 65.0)) == [at(125.0, 107.0)]
  expect pose.origins_of(at(500.0, 95.0)).is_empty()
}

test "half a turn round a roll ends above where it began, underside up" {
  end = bend(1.0, 63.0, along => max(along, 0.0) * pi / 63.0).last() else panic("there's a joint")
  expect end.offset.is_near(0.0, 0.1)
    and end.height.is_near(40.1, 0.1)
    and end.tilt.is_near(pi, 1e-9)
}

test "nothing sinks into the desk" (curvature: i8) {
  joints = bend(80.0, 80.0, along => along * F64(curvature) / 1000.0 + 1.0)
  expect joints.map(joint => joint.height).min() == 0.0
}
