// A strip that's being peeled. It meets the stuck sheet at a crease, which the pull drives forward
// a step at a time. A tear runs on from each end of the crease, and where the two meet, the strip
// comes free.
import json { Json }
import extra/perlin { Noise }
import ./board { Board, peeled_fairly }
import ./fold { Fold }
import ./grid { Layer, Spot }
import ./paste { Haste, Paste, sheet_strength }
import ./pull_limits { Limits, Reach, is_within, peeled_within }
import ./specks { Speck }
import ./vector { Vector, at, ramp }

const nail_half_width = 15.0

// A step is shorter than a cell, so that the crease misses none.
const step = 1.5
const sharpest_turn = 0.05

// Cells further behind the crease than this have been torn past, and can't be picked up again.
const crease_depth = 5.0

// How far the crease may overhang the cells that still hold on.
const overhang = 4.0

const fibers = Noise { grid_spacing: 26.0, octaves: 3, gain: 0.8 }

// The paste would have given to a slower pull, or else it needs water.
pub type Snag = too_quick | stubborn

pub type Strip {
  pub readonly piece: Size,
  pub readonly layer: Layer,
  pub readonly crease: Fold,
  pub readonly half_width: F64 = nail_half_width,
  pub readonly length: F64 = 0.0,
  // The stuck cells just past the crease that the strip is still joined to.
  front: Set<Spot>,
  // Why the latest pull tore round some cells, if it did.
  pub readonly snag: Snag? = none,
  // Those of them that need water.
  pub readonly stubborn_spots: List<Spot> = [],
}

pub Strip is Json {
  skip snag
  skip stubborn_spots
}

// The strip is one of the board's flaps, and all that it's joined to lies right beside it.
pub spec fn Strip.hangs_from(self, board: Board) -> Bool {
  @piece < board.pieces.size
    and board.pieces[@piece].layer == @layer
    and not board.pieces[@piece].is_torn_away
    and not board.pieces[@piece].spots.is_empty()
    and every spot in @front { board.pieces[@piece].borders(spot) }
}

// Whether a strip that was saved is one that could be hanging from this board.
pub fn Strip.could_hang_from(self, board: Board) -> Bool {
  claim if result { @hangs_from(board) }

  piece = board.pieces.get(@piece) else return false
  is_joined = @front.all(spot => {
    grid.neighbors_of(spot).any(neighbor => board.taker(@layer, neighbor) == @piece)
  })

  // These limits are loose. They only rule out a crease that couldn't be drawn or pulled.
  has_crease = @crease.heading.is_direction()
    and piece.spots.any(spot => grid.center_of(spot).distance_to(@crease.middle) < grid.board_width)
    and @half_width < grid.board_width
    and 0.0 <= @length < 1e9
  piece.layer == @layer
    and not piece.is_torn_away
    and is_joined
    and has_crease
    and not @is_free(board)
}

// Whether two boards have the same pieces, apart from the cells of one.
pub spec fn differ_only_in(number: Size, before: Board, after: Board) -> Bool {
  after.pieces.size == before.pieces.size and every other, piece in before.pieces {
    other == number or identical(after.pieces[other], piece)
  }
}

// Lifts the cell at `spot`, and its neighbors across the width of a fingernail.
pub fn begin(edit board: Board, paste: Paste, spot: Spot, heading: Vector) -> Strip? {
  claim if result is some(strip) {
    strip.hangs_from(board)
      and strip.piece == old board.pieces.size
      and board.pieces.size == strip.piece + 1
  } else {
    identical(board, old board)
  }

  claim every number, piece in old board.pieces { identical(board.pieces[number], piece) }
  claim peeled_fairly(old board, board, paste, 0)

  layer = try board.top_layer(spot)
  if not paste.gives(layer, spot, 0) { return none }
  crease = Fold { middle: grid.center_of(spot) + heading * step, heading }
  piece = board.add_piece(layer)
  _ = board.pull(piece, spot, paste, 0)
  var strip = Strip { piece, layer, crease, front: Set.of(stuck_beside(board, layer, spot)) }
  strip.peel_to_crease(edit board, paste, 0, none)
  strip
}

// Lifts the cell at `spot`, and all that will come with it from the spots of a speck. Nothing is
// left for the strip to hang by.
pub fn pick(edit board: Board, paste: Paste, layer: Layer, spot: Spot, speck: Speck) -> Strip? {
  proved require speck.spots.has(spot)
  claim (result is none) == not (old board.is_exposed(layer, spot) and paste.gives(layer, spot, 0))
  claim if result is some(strip) {
    strip.hangs_from(board)
      and strip.piece == old board.pieces.size
      and board.pieces.size == strip.piece + 1
      and not board.is_stuck(layer, spot)
  } else {
    identical(board, old board)
  }

  claim every number, piece in old board.pieces { identical(board.pieces[number], piece) }
  claim peeled_fairly(old board, board, paste, 0)
  claim every sheet: Layer {
    every other: Spot {
      board.is_stuck(sheet, other) == old board.is_stuck(sheet, other)
        or (sheet == layer and speck.spots.has(other))
    }
  }

  if not board.is_exposed(layer, spot) or not paste.gives(layer, spot, 0) { return none }
  piece = board.add_piece(layer)
  _ = board.pull(piece, spot, paste, 0)
  var joined = stuck_beside(board, layer, spot)
  while joined.pop() is some(next) {
    invariant piece < board.pieces.size and board.pieces[piece].layer == layer
    invariant every other in joined { board.pieces[piece].borders(other) }

    if speck.spots.has(next) and board.pull(piece, next, paste, 0) == :peeled {
      joined.extend(stuck_beside(board, layer, next))
    }
  }

  // Nothing pulls this strip, but a scrap begins as its flap lay, and curls at a slant to its
  // crease. This crease has it set off from its own hole, and its heading only decides the curl.
  crease = Fold { middle: speck.middle, heading: at(1.0, 0.0) }
  Strip { piece, layer, crease, front: Set() }
}

fn stuck_beside(board: Board, layer: Layer, spot: Spot) -> List<Spot> {
  claim every neighbor in result { grid.share_a_side(spot, neighbor) }

  grid.neighbors_of(spot).filter(it => board.is_stuck(layer, it))
}

// Whether nothing joins the strip to its sheet any more. Another strip may have taken what did.
pub fn Strip.is_free(self, board: Board) -> Bool {
  @half_width < 1.0 or not @front.any(spot => board.is_stuck(@layer, spot))
}

// The left end of the crease, and then the right.
pub fn Strip.ends(self) -> [Vector; 2] {
  half = @crease.heading.rightward() * @half_width
  [@crease.middle - half, @crease.middle + half]
}

// Peels as far as it takes for the point that was at `grip` to get to `hand`, unless the limits
// stop it short. Returns how far an end of the crease ran.
pub fn Strip.pull(
  edit self,
  edit board: Board,
  paste: Paste,
  grip: Vector,
  hand: Vector,
  haste: Haste,
  limits: Limits,
) -> ignorable F64 {
  proved require @hangs_from(board)
  claim @hangs_from(board) and @piece == old @piece and differ_only_in(@piece, old board, board)
  claim peeled_fairly(old board, board, paste, haste)
  claim peeled_within(limits.reach, old board, board)

  @snag = none
  @stubborn_spots.clear()
  wanted = fold.between(grip, hand) else return 0.0
  var run = 0.0
  while not @is_free(board) and @is_taut(grip, hand, wanted) {
    if run >= limits.longest_run or not @front.all(spot => is_within(limits.reach, spot)) { break }
    [left, right] = @ends()
    distance = @advance_crease(wanted)
    @steer_tears(distance, board, paste, haste)
    run += max(left.distance_to(@ends()[0]), right.distance_to(@ends()[1]))
    @peel_to_crease(edit board, paste, haste, limits.reach)
    @draw_in_ends()
  }

  run
}

// A strip that's laid back the way it came is slack, whichever side the hand strays to.
fn Strip.is_taut(self, grip: Vector, hand: Vector, wanted: Fold) -> Bool {
  is_doubled_back =
    grip.distance_to(hand) >= -@crease.ahead(grip) and wanted.heading.dot(@crease.heading) > -0.2
  is_doubled_back and @ends().any(end => wanted.ahead(end) < -step)
}

// The crease swings toward the pull. It pivots on one end at most, so that neither goes backward.
// Returns how far its middle moved.
fn Strip.advance_crease(edit self, wanted: Fold) -> F64 {
  limit = min(sharpest_turn, step / (2.0 * @half_width))
  turn = @crease.heading.angle_to(wanted.heading).clamp(-limit, limit)
  distance = max(min(-wanted.ahead(@crease.middle), step), max(turn.abs() * @half_width, 0.3))
  @crease.heading = @crease.heading.turned(turn)
  @crease.middle += @crease.heading * distance
  @length += distance
  distance
}

fn Strip.steer_tears(edit self, distance: F64, board: Board, paste: Paste, haste: Haste) {
  [left, right] = @ends()
  @set_ends(
    -@half_width + @slant_at(left, board, paste, haste) * distance,
    @half_width - @slant_at(right, board, paste, haste) * distance,
  )
}

// How far the tear at `end` cuts inward for each unit that it runs. The harder the paste holds and
// the wider the strip, the sooner it tapers. Over weak or wet paste it spreads instead.
fn Strip.slant_at(self, end: Vector, board: Board, paste: Paste, haste: Haste) -> F64 {
  // Beside a hole there's nothing to tear, so the strip follows the edge until it gets too wide.
  along_edge = -1.3 + @half_width / 80.0 + F64(haste) / 150.0
  spot = grid.spot_at(end) else return min(along_edge, 0.0)
  if not board.is_stuck(@layer, spot) { return min(along_edge, 0.0) }

  load = min(F64(paste.strength_at(@layer, spot, haste)) / F64(sheet_strength(@layer)), 1.2)
  opening_flare = 1.35 * (-@length / 48.0).exp()
  wander = 0.8 * fibers.sample(end.x + 1000.0 * F64(@layer), end.y)
  thin_neck = 0.25 * ramp(@half_width, 12.0, 3.0)
  0.85 * (load - 0.33) + @half_width / 1800.0 + thin_neck - opening_flare + wander
}

// Moves the ends along the crease, to these distances from its present middle.
fn Strip.set_ends(edit self, left: F64, right: F64) {
  @crease.middle += @crease.heading.rightward() * ((left + right) / 2.0)
  @half_width = (right - left) / 2.0
}

// Pulls at each joined cell that the crease has passed. One that peels joins its own neighbors to
// the strip, so a strip is always in one piece, and goes round whatever won't come up.
fn Strip.peel_to_crease(edit self, edit board: Board, paste: Paste, haste: Haste, reach: Reach?) {
  proved require @hangs_from(board)
  claim @hangs_from(board) and @piece == old @piece and differ_only_in(@piece, old board, board)
  claim peeled_fairly(old board, board, paste, haste)
  claim peeled_within(reach, old board, board)

  var joined = List<Spot>()
  for spot in @front { joined.push(spot) }
  @front.clear()
  while joined.pop() is some(spot) {
    center = grid.center_of(spot)
    ahead = @crease.ahead(center)
    if ahead > 0.0 or not is_within(reach, spot) {
      @front.add(spot)
    } else if ahead > -crease_depth and @crease.aside(center).abs() <= @half_width {
      match board.pull(@piece, spot, paste, haste) {
        :peeled => joined.extend(stuck_beside(board, @layer, spot))
        :torn if not paste.gives(@layer, spot, 0) => {
          @snag = :stubborn
          @stubborn_spots.push(spot)
        }
        :torn => @snag = @snag else :too_quick
        :covered | :already_up => {}
      }
    }
  }
}

// Where a side of the strip has torn off, the tear goes on from what's left.
fn Strip.draw_in_ends(edit self) {
  var left = @half_width, right = -@half_width
  for spot in @front {
    aside = @crease.aside(grid.center_of(spot))
    left = min(left, aside - overhang)
    right = max(right, aside + overhang)
  }

  @set_ends(max(left, -@half_width), min(right, @half_width))
}
