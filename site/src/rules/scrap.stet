// A strip that has come free. It turns over as it falls, and curls up beside the board.
import json { Json }
import math { pi }
import ./board { Board }
import ./dice { Dice }
import ./flap { Flap }
import ./fold { Fold }
import ./grid { board_height, board_middle, board_width }
import ./outline
import ./pose { Pose }
import ./vector { Area, Vector, at, easing, ramp, toward }

// A scrap at rest keeps this far from the pages, which clears the frame, and from the edge of the
// view.
const board_clearance = 32.0
const view_clearance = 6.0

// Where a scrap's middle is, which way it points, how far it's turned face down, from 0 to pi, how
// far it's curled, from 0 to 1, and the share of its size that it has shriveled to.
pub data Lie { position: Vector, angle: F64, flip: F64 = 0.0, curl: F64 = 1.0, scale: F64 = 1.0 }

type Share = F64 where 0.0 <= it <= 1.0

// Where a scrap was put down, in terms that suit any window. It's before the board, which is left
// of it or above it, or else past it. `along` and `across` are shares of the room that it has
// there.
pub data Place { is_before_board: Bool, along: Share, across: Share }

// The rest of a scrap is worked out from its hole, so the two can't differ. It curls along
// `heading`.
pub data SavedScrap { piece: Size, heading: Vector, place: Place }
pub SavedScrap is Json

// `anchor` crosses the middle of the hole that it left, and `half_size` is along and across that.
// `edge` is its outline there. It moves from `lie` toward `goal`, and `pose` is how `lie` bends it.
pub type Scrap {
  pub readonly piece: Size,
  anchor: Fold,
  half_size: Vector,
  edge: List<Vector>,
  place: Place = Place { is_before_board: false, along: 0.5, across: 0.5 },
  pub readonly lie: Lie,
  goal: Lie,
  pub readonly pose: Pose,
}

// The scrap begins just as the flap was lying.
pub fn Scrap.new(board: Board, flap: Flap) -> Scrap {
  piece = flap.strip.piece
  var dice = Dice(0, piece)

  // It curls at a slant to its length, which winds a narrow strip into a ringlet.
  heading = flap.strip.crease.heading.turned(
    dice.between(0.12, 0.4) * if piece % 2 == 0 { 1.0 } else { -1.0 }
  )
  (anchor, half_size) = measure(board.pieces[piece].spots, heading)
  position = flap.landing_of(anchor.middle)
  angle = (position - flap.landing_of(anchor.middle + heading)).angle()
  cut(board, piece, anchor, half_size, Lie { position, angle, flip: pi, curl: 0.0 })
}

// It comes back at rest in its place.
pub fn Scrap.resumed(board: Board, saved: SavedScrap, in_view: Area) -> Scrap {
  (anchor, half_size) = measure(board.pieces[saved.piece].spots, saved.heading)
  var scrap = cut(board, saved.piece, anchor, half_size, Lie { position: Vector {}, angle: 0.0 })
  scrap.place = saved.place
  scrap.fit_to(in_view)
  scrap.lie = scrap.goal
  scrap.pose = posed(anchor, half_size, scrap.lie)
  scrap
}

pub fn Scrap.saved(self) -> SavedScrap {
  SavedScrap { piece: @piece, heading: @anchor.heading, place: @place }
}

fn cut(board: Board, piece: Size, anchor: Fold, half_size: Vector, lie: Lie) -> Scrap {
  Scrap {
    piece,
    anchor,
    half_size,
    edge: outline.of_piece(board, piece).flat_map(points => points),
    lie,
    goal: Lie { position: lie.position, angle: lie.angle },
    pose: posed(anchor, half_size, lie),
  }
}

fn measure(spots: [grid.Spot], heading: Vector) -> (Fold, Vector) {
  across = heading.rightward()
  turned = spots.map(grid.center_of).map(center => at(center.dot(heading), center.dot(across)))
  span = vector.bounds(turned, grid.cell_size)
  middle = (span.low + span.high) / 2.0
  (Fold { middle: heading * middle.x + across * middle.y, heading }, span.high - middle)
}

pub fn Scrap.carry(edit self, hand: Vector) { @goal.position = hand }

// Smooths it out face up at its full size, and turns it the way that it lay in its page.
pub fn Scrap.flatten(edit self) {
  @goal.curl = 0.0
  @goal.scale = 1.0
  @turn_to(@anchor.heading.angle())
}

fn Scrap.turn_to(edit self, angle: F64) {
  @goal.angle = @lie.angle + toward(@lie.angle).angle_to(toward(angle))
}

// Lets it curl up at the nearest place where all of it is in view and clear of the board.
pub fn Scrap.put_down(edit self, in_view: Area) {
  (dropped, middle) = (oriented(@goal.position, in_view), oriented(board_middle, in_view))
  is_before_board = dropped.x < middle.x
  berth = @berth(is_before_board, in_view)
  (low, high) = (oriented(berth.limits.low, in_view), oriented(berth.limits.high, in_view))

  // If it's dropped too near the board, it scatters.
  is_too_near = is_short_of(dropped.x, low.x, high.x, middle.x)
  across = if is_too_near { berth.scatter } else { share_of(dropped.x, low.x, high.x) }
  @place = Place { is_before_board, along: share_of(dropped.y, low.y, high.y), across }
  @settle_in(berth, in_view)
}

// Sends it to its place in another window. The place itself doesn't change, so nothing is lost on
// the way through a window that has less room.
pub fn Scrap.fit_to(edit self, in_view: Area) {
  @settle_in(@berth(@place.is_before_board, in_view), in_view)
}

fn Scrap.settle_in(edit self, berth: Berth, in_view: Area) {
  room = berth.limits.high - berth.limits.low
  shares = oriented(at(@place.across, @place.along), in_view)
  @goal.position = berth.limits.low + at(room.x * shares.x, room.y * shares.y)
  @turn_to(berth.fit.angle)
  @goal.curl = 1.0
  @goal.scale = berth.fit.scale
}

// Whether scraps lie to the left and right of the board, and not above and below it.
fn has_room_beside(in_view: Area) -> Bool {
  in_view.high.x - board_width >= in_view.high.y - board_height
}

// Swaps x and y if need be, so that y runs along the sides that scraps lie at. It undoes itself.
fn oriented(point: Vector, in_view: Area) -> Vector {
  if has_room_beside(in_view) { point } else { at(point.y, point.x) }
}

fn share_of(coordinate: F64, low: F64, high: F64) -> Share {
  if high > low { ramp(coordinate, low, high) } else { 0.5 }
}

// How a scrap would lie at one side of the board, and the limits for its middle there.
data Berth { fit: Fit, limits: Area, scatter: Share }

// One that's too big for the room shrivels until it fits.
fn Scrap.berth(self, is_before_board: Bool, in_view: Area) -> Berth {
  var dice = Dice(1, @piece)
  gap = gap_in(in_view, is_before_board)
  room = gap.high - gap.low
  size = @curled_half_size()

  // Its longer side goes roughly along the board's edge, unless it fits better some other way.
  is_upright = has_room_beside(in_view) == (size.x > size.y)
  skew = dice.between(-1.0, 1.0) * min(50.0 / max(size.x, size.y), 1.0)
  square = (if is_upright { pi / 2.0 } else { 0.0 }) + pi * F64(dice.below(2))
  var fit = @fitted(square + skew, room)
  for turn in [0.0, 0.2, -0.2, 0.4, -0.4, pi / 2.0] {
    if fit.scale == 1.0 { break }
    other = @fitted(square + turn, room)
    if other.scale > fit.scale { fit = other }
  }

  limits = Area { low: gap.low - fit.extent.low, high: gap.high - fit.extent.high }
  Berth { fit, limits, scatter: dice.fraction() }
}

// The stretch of clear desk on one side of the board.
fn gap_in(in_view: Area, is_before_board: Bool) -> Area {
  var gap = Area { low: in_view.low + view_clearance, high: in_view.high - view_clearance }
  match (has_room_beside(in_view), is_before_board) {
    (true, true) => gap.high.x = -board_clearance
    (true, false) => gap.low.x = board_width + board_clearance
    (false, true) => gap.high.y = -board_clearance
    (false, false) => gap.low.y = board_height + board_clearance
  }

  gap
}

// Whether a coordinate is nearer to the board's middle than all of a range is.
fn is_short_of(coordinate: F64, low: F64, high: F64, middle: F64) -> Bool {
  (coordinate - middle).abs() < min((low - middle).abs(), (high - middle).abs())
}

// `extent` is the rectangle round a curled scrap, measured from its middle.
data Fit { angle: F64, scale: F64, extent: Area }

fn Scrap.fitted(self, angle: F64, room: Vector) -> Fit {
  curled = posed(@anchor, @half_size, Lie { position: Vector {}, angle })
  extent = vector.bounds(@edge.map(point => curled.landing_of(point)), 0.0)
  size = extent.high - extent.low
  scale = min(min(room.x / size.x, room.y / size.y), 1.0)
  Fit { angle, scale, extent: Area { low: extent.low * scale, high: extent.high * scale } }
}

pub fn Scrap.advance(edit self, seconds: F64, is_held: Bool) {
  if @is_at_rest() { return }
  @lie.position += (@goal.position - @lie.position)
    * easing(if is_held { 16.0 } else { 6.0 }, seconds)
  @lie.angle += (@goal.angle - @lie.angle) * easing(7.0, seconds)
  @lie.flip += (@goal.flip - @lie.flip) * easing(5.5, seconds)
  @lie.curl += (@goal.curl - @lie.curl) * easing(if @goal.curl > 0.0 { 4.0 } else { 9.0 }, seconds)
  @lie.scale += (@goal.scale - @lie.scale) * easing(9.0, seconds)
  unsettled = (@goal.angle - @lie.angle).abs()
    + @lie.flip
    + (@goal.curl - @lie.curl).abs()
    + (@goal.scale - @lie.scale).abs()
  if unsettled < 0.006 and @lie.position.distance_to(@goal.position) < 0.3 { @lie = @goal }
  @pose = posed(@anchor, @half_size, @lie)
}

pub fn Scrap.is_at_rest(self) -> Bool { @lie == @goal }

// The middle stays flat for this far each way, and the ends roll up at about this radius.
fn flat_span(half_length: F64) -> F64 { min(half_length * 0.3, 45.0) }
fn roll_radius(half_length: F64) -> F64 { 12.0 + half_length * 0.075 }

fn Scrap.curled_half_size(self) -> Vector {
  at(min(@half_size.x, flat_span(@half_size.x) + 1.5 * roll_radius(@half_size.x)), @half_size.y)
}

fn posed(anchor: Fold, half_size: Vector, lie: Lie) -> Pose {
  (flat, radius, extent) = (flat_span(half_size.x), roll_radius(half_size.x), half_size.x + 20.0)
  joints = pose.bend(extent, extent, along => {
    // The end that was peeled first has been bent longest, and rolls the tighter.
    rolled = max(along.abs() - flat, 0.0)
    turns = rolled / radius * (1.0 + rolled / 300.0) * if along < 0.0 { -1.0 } else { 0.6 }
    lie.flip + lie.curl * (turns + along / 400.0)
  })

  Pose {
    anchor,
    place: Fold { middle: lie.position, heading: toward(lie.angle) },
    joints,
    scale: lie.scale,
  }
}
