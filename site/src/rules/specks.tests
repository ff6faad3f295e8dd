import ../helpers/samples { block, soaked_paste }
import ./dice { Dice }
import ./vector { at }

fn peel_all_but(edit board: Board, layer: Layer, left: [Spot]) {
  (piece, kept, soaked) = (board.add_piece(layer), Set.of(left), soaked_paste(1))
  for spot in 0..spot_count {
    if not kept.has(spot) { _ = board.pull(piece, spot, soaked, 0) }
  }
}

fn lift(edit board: Board, layer: Layer, spot: Spot) {
  piece = board.add_piece(layer)
  expect board.pull(piece, spot, soaked_paste(1), 0) == :peeled
}

fn ringed_sizes(edit specks: Specks, board: Board) -> List<Int> {
  specks.catch_up(board)
  specks.with_rings().map(speck => speck.spots.size).sorted()
}

test "patches of 25 cells or fewer are ringed, once their page shows 95%" {
  (lone, middling, large) = (block(50, 50, 1, 1), block(150, 50, 13, 26), block(0, 150, 100, 5079))
  var board = Board(), specks = Specks()
  peel_all_but(edit board, 0, lone + block(100, 50, 5, 25) + middling + large)
  expect progress.percent_of(board, :herbal) == 94
  expect ringed_sizes(edit specks, board) == [] and specks.ringed_layers == []

  lift(edit board, 0, large[0])
  expect progress.percent_of(board, :herbal) == 95
  expect ringed_sizes(edit specks, board) == [1, 25] and specks.ringed_layers == [0]
  lift(edit board, 0, middling[0])
  expect ringed_sizes(edit specks, board) == [1, 25, 25]
  lift(edit board, 0, lone[0])
  expect ringed_sizes(edit specks, board) == [25, 25] and specks.ringed_layers == [0]
}

test "cells that touch at a corner, or end one row and begin the next, are different specks" {
  var board = Board(), specks = Specks()
  peel_all_but(edit board, 0, [379, 380, 1000, 1381])
  expect ringed_sizes(edit specks, board) == [1, 1, 1, 1]
}

test "a page counts as ringed from its first speck on, even when that has gone" {
  patch = block(10, 10, 13, 26)
  var board = Board(), specks = Specks()
  peel_all_but(edit board, 0, patch)
  expect ringed_sizes(edit specks, board) == [] and specks.ringed_layers == []
  lift(edit board, 0, patch[0])
  expect ringed_sizes(edit specks, board) == [25]
  for spot in patch[1..] { lift(edit board, 0, spot) }
  expect ringed_sizes(edit specks, board) == [] and specks.ringed_layers == [0]
}

test "specks that lie on each other share a ring, and one on a large patch has its own" {
  var board = Board(), specks = Specks()
  (small, large) = (block(10, 10, 5, 20), block(100, 10, 10, 90))
  peel_all_but(edit board, 0, [small[0], small[19], large[0]])
  peel_all_but(edit board, 1, small + large)
  expect ringed_sizes(edit specks, board) == [1, 20] and specks.ringed_layers == [0, 1]
}

test "a speck at the rim is within its radius, as it's drawn" {
  var board = Board(), specks = Specks()
  for layer in 0..layer_count { peel_all_but(edit board, layer, block(0, 0, 25, 25)) }
  specks.catch_up(board)
  [speck] = specks.with_rings() else panic("there's one ring")
  for layer in 0..layer_count {
    edge = outline.of_page(board, layer, outline.whole_board).flat_map(it => it)
    expect edge.all(point => point.distance_to(speck.middle) < speck.radius + 2.0)
  }

  expect speck.radius < 32.0
}

fn specks_of(left: [Spot]) -> Specks {
  var board = Board(), specks = Specks()
  peel_all_but(edit board, 0, left)
  specks.catch_up(board)
  specks
}

// The least radius is 9 pixels, and the line reaches 2.25 past that.
test "a point is in a ring as far as the outside of its line, in pixels" {
  (scale, specks) = (each(0.25, 1.0, 2.0), specks_of(block(50, 50, 1, 1)))
  middle = specks.with_rings()[0].middle
  for way in [at(1.0, 0.0), at(-0.6, 0.8)] {
    expect specks.ringed_at(middle + way * 11.2 / scale, scale) is not none
    expect specks.ringed_at(middle + way * 11.3 / scale, scale) is none
  }
}

test "a point goes to the nearest middle, of the rings that it's in" {
  (long, lone) = (block(50, 50, 25, 25), block(62, 60, 1, 1))
  specks = specks_of(long + lone)
  expect specks.ringed_at(at(125.0, 110.5), 1.0)?.spots == long
  expect specks.ringed_at(at(125.0, 112.0), 1.0)?.spots == lone

  // This is nearer the lone cell, but only in the long speck's ring.
  expect specks.ringed_at(at(139.0, 121.0), 1.0)?.spots == long
}

// Merges any two patches that touch, until none do.
fn patches_slowly(spots: [Spot]) -> List<List<Spot>> {
  var patches = List<List<Spot>>()
  for spot in spots {
    var merged: List<Spot> = [spot], apart = List<List<Spot>>()
    for patch in patches {
      is_touching =
        patch.any(other => grid.center_of(other).distance_to(grid.center_of(spot)) == 2.0)
      if is_touching { merged.extend(patch) } else { apart.push(patch) }
    }

    patches = apart + [merged.sorted()]
  }

  patches
}

test "the specks of a scattering of cells are those that a slow search finds" {
  var dice = Dice(each(u32(1), 2, 3, 4, 5, 6), 0), board = Board(), specks = Specks()
  left = (block(0, 0, 24, 480) + block(356, 0, 24, 480)).filter(_ => dice.chance(0.55))
  peel_all_but(edit board, 0, left)
  specks.catch_up(board)
  patches = patches_slowly(left)
  expect patches.any(patch => patch.size > 25)
  expect specks.with_rings().map(speck => speck.spots.sorted()).sorted()
    == patches.filter(patch => patch.size <= 25).sorted()
}
