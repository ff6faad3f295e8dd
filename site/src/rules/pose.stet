// How a loose piece lies in space. Parchment only bends one way at a time, so a piece is a row of
// flat bands, side by side, each tilted a little more than the last.
import ./fold { Fold }
import ./vector { Vector, at }

// The eye is a little in front of the desk, so each unit of height is drawn as this much of a
// shift.
const lean = at(-0.14, -0.42)

const sharpest_joint = 0.17

// The line between two bands. It's `along` the piece from the anchor as the piece lies flat, and
// `offset` from it once it's bent. At a `tilt` of 0 the face is up, and at pi the underside is.
pub data Joint { along: F64 = 0.0, offset: F64 = 0.0, height: F64 = 0.0, tilt: F64 }

// The line `anchor` on the board is carried to `place` on the desk. The joints are in order along
// the piece, and it's seen at `scale` times its size.
pub data Pose { anchor: Fold, place: Fold, joints: List<Joint>, scale: F64 = 1.0 }

// Bends a piece that stretches `behind` and `ahead` of its anchor, and rests it on the desk.
pub fn bend(behind: F64, ahead: F64, tilt_at: fn(F64) -> F64) -> List<Joint> {
  var joints = walk(behind, -1.0, tilt_at).reversed()
  joints.push(Joint { tilt: tilt_at(0.0) })
  joints.append(walk(ahead, 1.0, tilt_at))
  lowest = joints.map(joint => joint.height).min() else 0.0
  for edit joint in joints { joint.height -= lowest }
  joints
}

fn walk(distance: F64, stride: F64, tilt_at: fn(F64) -> F64) -> List<Joint> {
  var joints = List<Joint>(), here = Joint { tilt: tilt_at(0.0) }
  var last_tilt = here.tilt
  count = distance.ceil().to_int_clamped(1, 2000)
  for done in 1..=count {
    tilt = tilt_at(here.along + stride / 2.0)
    here.along += stride
    here.offset += stride * tilt.cos()
    here.height += stride * tilt.sin()
    here.tilt = tilt_at(here.along)
    if done == count or (here.tilt - last_tilt).abs() >= sharpest_joint {
      joints.push(here)
      last_tilt = here.tilt
    }
  }

  joints
}

// Where a point of a joint is seen.
pub fn Pose.seen_at(self, joint: Joint, aside: F64) -> Vector {
  @place.middle + (@place.heading * joint.offset + lean * joint.height) * @scale + @across() * aside
}

// How one unit to the right along any joint is seen.
pub fn Pose.across(self) -> Vector { @place.heading.rightward() * @scale }

// Where a point of the board has been carried to.
pub fn Pose.landing_of(self, point: Vector) -> Vector {
  (along, aside) = (@anchor.ahead(point), @anchor.aside(point))
  next = @joints.partition_point(joint => joint.along <= along).clamp(1, @joints.size - 1)
  (first, second) = (@joints[next - 1], @joints[next])
  (from, to) = (@seen_at(first, aside), @seen_at(second, aside))
  from + (to - from) * ((along - first.along) / (second.along - first.along))
}

// The points of the board that have been carried to a point on the desk. There's one for each band
// that crosses it, whether or not the piece is wide enough to be there.
pub fn Pose.origins_of(self, point: Vector) -> List<Vector> {
  var origins = List<Vector>()
  for i in 1..@joints.size {
    (first, second) = (@joints[i - 1], @joints[i])
    (from, to) = (@seen_at(first, 0.0), @seen_at(second, 0.0))
    share = (point - from).dot(@place.heading) / (to - from).dot(@place.heading)
    if 0.0 <= share <= 1.0 {
      along = first.along + (second.along - first.along) * share
      aside = (point - from - (to - from) * share).dot(@place.heading.rightward()) / @scale
      origins.push(@anchor.middle + @anchor.heading * along + @anchor.heading.rightward() * aside)
    }
  }

  origins
}
