// A strip that has come free. It turns over as it falls, and curls up beside the board.
import math { pi }
import ./board { Board }
import ./dice { Dice }
import ./flap { Flap }
import ./fold { Fold }
import ./grid { board_height, board_middle, board_width }
import ./pose { Pose }
import ./vector { Area, Vector, at, easing, toward }

// Where a scrap's middle is, which way it points, how far it's turned face down, from 0 to pi, and
// how far it's curled, from 0 to 1.
pub data Lie { position: Vector, angle: F64, flip: F64 = 0.0, curl: F64 = 1.0 }

// `anchor` crosses the middle of the hole that it left, and `half_size` is along and across that.
// It moves from `lie` toward `goal`, and `pose` is how `lie` bends it.
pub type Scrap {
  pub readonly piece: Size,
  anchor: Fold,
  half_size: Vector,
  pub readonly lie: Lie,
  goal: Lie,
  pub readonly pose: Pose,
}

// The scrap begins just as the flap was lying.
pub fn Scrap.new(board: Board, flap: Flap) -> Scrap {
  piece = flap.strip.piece
  var dice = Dice(0, piece)

  // It curls at a slant to its length, which winds a narrow strip into a ringlet.
  heading = flap.strip.crease.heading.turned(
    dice.between(0.12, 0.4) * if piece % 2 == 0 { 1.0 } else { -1.0 }
  )
  (anchor, half_size) = measure(board.pieces[piece].spots, heading)
  position = flap.landing_of(anchor.middle)
  angle = (position - flap.landing_of(anchor.middle + heading)).angle()
  lie = Lie { position, angle, flip: pi, curl: 0.0 }
  Scrap {
    piece,
    anchor,
    half_size,
    lie,
    goal: Lie { position, angle },
    pose: posed(anchor, half_size, lie),
  }
}

fn measure(spots: [grid.Spot], heading: Vector) -> (Fold, Vector) {
  across = heading.rightward()
  turned = spots.map(grid.center_of).map(center => at(center.dot(heading), center.dot(across)))
  span = vector.bounds(turned, grid.cell_size)
  middle = (span.low + span.high) / 2.0
  (Fold { middle: heading * middle.x + across * middle.y, heading }, span.high - middle)
}

pub fn Scrap.carry(edit self, hand: Vector) { @goal.position = hand }

// Smooths it out face up, and turns it the way that it lay in its page.
pub fn Scrap.flatten(edit self) {
  @goal.curl = 0.0
  @turn_to(@anchor.heading.angle())
}

fn Scrap.turn_to(edit self, angle: F64) {
  @goal.angle = @lie.angle + toward(@lie.angle).angle_to(toward(angle))
}

// Lets it curl up at the nearest place that's in view and clear of the board.
pub fn Scrap.put_down(edit self, in_view: Area) {
  var dice = Dice(1, @piece)
  room = in_view.high - at(board_width, board_height)
  is_beside = room.x >= room.y
  size = @curled_half_size()

  // Its longer side goes roughly along the board's edge.
  is_upright = is_beside == (size.x > size.y)
  skew = dice.between(-1.0, 1.0) * min(50.0 / max(size.x, size.y), 1.0)
  @turn_to((if is_upright { pi / 2.0 } else { 0.0 }) + skew + pi * F64(dice.below(2)))
  @goal.curl = 1.0

  girth = min(size.x, size.y) + 0.5 * skew.abs() * max(size.x, size.y)
  (offset, limit) = (@goal.position - board_middle, in_view.high - board_middle)
  (scatter, end_room) = (dice.fraction(), min(max(size.x, size.y), 150.0))
  @goal.position = board_middle
    + if is_beside {
      at(
        cleared(offset.x, board_middle.x, limit.x, girth, scatter),
        within(offset.y, limit.y - end_room),
      )
    } else {
      at(
        within(offset.x, limit.x - end_room),
        cleared(offset.y, board_middle.y, limit.y, girth, scatter),
      )
    }
}

// Moves an offset from the board's middle into the gap between its side and the limit of the view.
// A scrap whose girth is too great for that gap hangs out of view, but its middle doesn't.
fn cleared(offset: F64, side: F64, limit: F64, girth: F64, scatter: F64) -> F64 {
  least = min(side + 24.0 + girth, limit - 10.0)
  most = max(limit - girth - 16.0, least)
  distance = if offset.abs() < least { least + scatter * (most - least) } else { offset.abs() }
  min(distance, most).copysign(offset)
}

fn within(offset: F64, limit: F64) -> F64 { offset.clamp(-limit, limit) }

pub fn Scrap.advance(edit self, seconds: F64, is_held: Bool) {
  if @is_at_rest() { return }
  @lie.position += (@goal.position - @lie.position)
    * easing(if is_held { 16.0 } else { 6.0 }, seconds)
  @lie.angle += (@goal.angle - @lie.angle) * easing(7.0, seconds)
  @lie.flip += (@goal.flip - @lie.flip) * easing(5.5, seconds)
  @lie.curl += (@goal.curl - @lie.curl) * easing(if @goal.curl > 0.0 { 4.0 } else { 9.0 }, seconds)
  unsettled = (@goal.angle - @lie.angle).abs() + @lie.flip + (@goal.curl - @lie.curl).abs()
  if unsettled < 0.006 and @lie.position.distance_to(@goal.position) < 0.3 { @lie = @goal }
  @pose = posed(@anchor, @half_size, @lie)
}

pub fn Scrap.is_at_rest(self) -> Bool { @lie == @goal }

// The middle stays flat for this far each way, and the ends roll up at about this radius.
fn flat_reach(half_length: F64) -> F64 { min(half_length * 0.3, 45.0) }
fn roll_radius(half_length: F64) -> F64 { 12.0 + half_length * 0.075 }

fn Scrap.curled_half_size(self) -> Vector {
  at(min(@half_size.x, flat_reach(@half_size.x) + 1.5 * roll_radius(@half_size.x)), @half_size.y)
}

fn posed(anchor: Fold, half_size: Vector, lie: Lie) -> Pose {
  (flat, radius, extent) = (flat_reach(half_size.x), roll_radius(half_size.x), half_size.x + 20.0)
  joints = pose.bend(extent, extent, along => {
    // The end that was peeled first has been bent longest, and rolls the tighter.
    rolled = max(along.abs() - flat, 0.0)
    turns = rolled / radius * (1.0 + rolled / 300.0) * if along < 0.0 { -1.0 } else { 0.6 }
    lie.flip + lie.curl * (turns + along / 400.0)
  })

  Pose { anchor, place: Fold { middle: lie.position, heading: toward(lie.angle) }, joints }
}
