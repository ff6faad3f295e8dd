import ../helpers/play
import ../helpers/samples { no_limits, spot_of }
import ./vector { at }

const rightward = at(1.0, 0.0)

// This board has no stubborn paste for 440 units to the right of `start`.
const seed = 2
const start = at(1.0, 271.0)

// Starts a strip at `from`, and moves the hand through each of `stops` in small steps.
fn peel(edit board: Board, paste: Paste, from: Vector, stops: [Vector], haste: Haste) -> Strip {
  heading = (stops[0] - from).direction() else rightward
  var strip = begin(edit board, paste, spot_of(from), heading) else panic("the edge lifts")
  var hand = from
  for stop in stops {
    for part in 1..=50 {
      point = hand + (stop - hand) * (F64(part) / 50.0)
      strip.pull(edit board, paste, from, point, haste, no_limits)
    }

    hand = stop
  }

  strip
}

fn peel_across(paste: Paste, haste: Haste) -> Board {
  var board = Board()
  _ = peel(edit board, paste, start, [start + rightward * 1600.0], haste)
  board
}

// How many cells have been taken from the top layer, in the column at `x`.
fn width_at(board: Board, x: F64) -> Int {
  board.pieces[0].spots.count(spot => spot % grid.columns == grid.line_at(x))
}

fn furthest_x(board: Board) -> F64 {
  board.pieces[0].spots.map(spot => grid.center_of(spot).x).max() else 0.0
}

test "the crease moves half as far as the hand" {
  var board = Board()
  strip = peel(edit board, Paste { seed }, start, [start + rightward * 200.0], 10)
  expect furthest_x(board).is_near(100.0, 3.0) and not strip.is_free(board)
}

test "a strip tapers to a point and comes free" {
  var board = Board()
  strip = peel(edit board, Paste { seed }, start, [start + rightward * 1600.0], 50)
  tip = furthest_x(board)
  expect strip.is_free(board) and tip < 600.0
  expect width_at(board, tip * 0.4) > width_at(board, tip * 0.8) > width_at(board, tip)
  expect width_at(board, tip) <= 3
}

test "the faster the pull, the shorter the strip" {
  lengths = [Haste(5), 40, 90].map(haste => furthest_x(peel_across(Paste { seed }, haste)))
  expect lengths[0] > lengths[1] + 40.0 and lengths[1] > lengths[2] + 40.0
}

test "a strip spreads over wet paste" {
  var wet = Paste { seed }
  for x in 0..=300 by 30 {
    for y in 90..=450 by 30 { wet.damp.soak(at(F64(x), F64(y)), 1.0) }
  }

  (soaked, dry) = (peel_across(wet, 20), peel_across(Paste { seed }, 20))
  expect width_at(soaked, 250.0) > width_at(soaked, 120.0) > width_at(dry, 120.0)
}

test "a strip bends the way that it's pulled" {
  side = each(-1.0, 1.0)
  var board = Board()
  stops = [start + at(120.0, 0.0), start + at(300.0, 260.0 * side)]
  strip = peel(edit board, Paste { seed }, start, stops, 5)
  expect strip.crease.heading.y * side > 0.5
  expect (strip.crease.middle.y - start.y) * side > 25.0
}

test "laying a strip back down peels no more of it" {
  out = start + at(300.0, 0.0)
  var pulled = Board(), laid_back = Board()
  _ = peel(edit pulled, Paste { seed }, start, [out], 5)
  _ = peel(edit laid_back, Paste { seed }, start, [out, start + at(-300.0, 40.0)], 5)
  expect laid_back.pieces == pulled.pieces
}

test "a strip of a lower layer stays inside the hole above it" {
  var board = peel_across(Paste { seed }, 60)
  strip = peel(edit board, Paste { seed }, start, [start + rightward * 1600.0], 0)
  expect strip.layer == 1 and strip.is_free(board) and board.pieces[1].spots.size > 500
  expect board.pieces[1].spots.all(spot => board.taker(0, spot) == 0)
}

test "a stubborn cell can't be picked up" {
  var board = Board()
  paste = Paste { seed }
  for spot in 0..grid.spot_count by 31 {
    if not paste.gives(0, spot, 0) { expect begin(edit board, paste, spot, rightward) is none }
  }

  expect board.pieces.is_empty()
}

fn is_connected(spots: [Spot]) -> Bool {
  var unreached = Set.of(spots[1..]), reached: List<Spot> = [spots[0]]
  while reached.pop() is some(spot) {
    for neighbor in grid.neighbors_of(spot) {
      if unreached.has(neighbor) {
        unreached.swap_remove(neighbor)
        reached.push(neighbor)
      }
    }
  }

  unreached.is_empty()
}

test "any pull leaves a strip in one piece" (any_seed: u32, haste: Haste, moves: [(i8, i8); 3]) {
  var board = Board()
  stops = moves.map(((x, y)) => start + at(F64(x) + 40.0, F64(y)) * 6.0)
  _ = peel(edit board, Paste { seed: any_seed }, start, stops, haste)
  expect is_connected(board.pieces[0].spots)
}

test "every strip of every page of a worn board is in one piece" (any_seed: u32) {
  set_time_limit(2m)
  expect play.worn_desk(any_seed, 10).board.pieces.all(piece => is_connected(piece.spots))
}

// A piece as a strip that has been peeled rightward, and hangs by all of the stuck cells beside it.
// This is here for helpers/samples.tests, which can't set a strip's fields.
pub fn strip_joined_to(board: Board, piece: Size) -> Strip {
  (layer, spots) = (board.pieces[piece].layer, board.pieces[piece].spots)
  front = spots.flat_map(spot => stuck_beside(board, layer, spot)).sorted()
  crease = Fold { middle: grid.center_of(front[0]) - rightward, heading: rightward }
  Strip { piece, layer, crease, front: Set.of(front) }
}
