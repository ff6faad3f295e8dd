import ../helpers/play
import ../helpers/samples { Lifted, board_with, hanging, roundel_of }
import ./grid { layer_count }
import ./opening

fn expect_fair_start(seed: u32) {
  (roundels, board) = (all_on(seed), opening.picked_at(seed).board)
  expect roundels.size == 12 and Set.of(roundels.flat_map(it => it.spots)).size == 12 * 1009
  for roundel in roundels {
    expect roundel.spots.size == 1009
    expect roundel.spots.all(spot => board.is_stuck(roundel.creature.layer, spot))
  }

  expect roundels.map(it => it.fate_on(board))
    == List.filled(2, Fate.in_sight) + List.filled(10, Fate.hidden)
}

test "boards 0 to 199 begin with twelve stuck roundels that don't overlap" {
  set_time_limit(5m)
  for seed in 0..200 { expect_fair_start(u32(seed)) }
}

test "any board begins with twelve stuck roundels that don't overlap" (seed: u32) {
  set_time_limit(2m)
  expect_fair_start(seed)
}

// Boards and albums that have been saved rely on these.
test "board 2 keeps its places, and board 3 has others" {
  expect all_on(2).map(it => it.middle)
    == [26943, 14619, 52660, 28630, 48012, 42992, 28325, 73277, 72801, 28754, 68538, 82190]
  expect Creature.all.all(it => roundel_of(it, seed: 3).middle != roundel_of(it).middle)
}

test "a creature that's wholly on a flap is in sight, and is rescued when that comes free" {
  snail = roundel_of(:snail)
  expect snail.fate_on(board_with([hanging(snail.spots)])) == :in_sight
  expect snail.fate_on(board_with([Lifted { spots: snail.spots }])) == :rescued
}

test "a creature is torn once its flap comes free without one cell" {
  snail = roundel_of(:snail)
  last = snail.spots[each(0, 504, 1008)]
  rest = snail.spots.filter(spot => spot != last)
  expect snail.fate_on(board_with([hanging(rest)])) == :in_sight
  expect snail.fate_on(board_with([Lifted { spots: rest }])) == :torn
  expect snail.fate_on(board_with([Lifted { spots: rest }, Lifted { spots: [last] }])) == :torn
}

test "a creature is torn as soon as two hanging flaps each have one cell of it" {
  bee = roundel_of(:bee)
  (top, bottom) = (bee.spots[0], bee.spots[1008])
  expect bee.fate_on(board_with([hanging([top]), hanging([bottom + 1])])) == :in_sight
  expect bee.fate_on(board_with([hanging([top]), hanging([bottom])])) == :torn
}

test "a creature is hidden until one cell over it lifts, and a speck that's left on it tears it" {
  whale = roundel_of(:whale)
  expect whale.fate_on(board_with([hanging([whale.spots[0] - 1])])) == :hidden
  expect whale.fate_on(board_with([hanging([whale.spots[0]])])) == :in_sight

  spots = whale.spots.filter(spot => spot != whale.middle and spot != whale.middle + 1)
  expect spots.size == 1007 and whale.fate_on(board_with([Lifted { spots }])) == :in_sight
  expect whale.fate_on(board_with([Lifted { spots }, Lifted { layer: 1, spots }])) == :torn
}

// This follows the table of fates in README.md. It goes by the pieces, where `fate_on` goes by the
// holes, so that one slip can't change both.
fn modeled_fate(roundel: Roundel, board: Board) -> Fate {
  (layer, cells) = (roundel.creature.layer, Set.of(roundel.spots))
  takers = board.pieces
    .filter(piece => piece.layer == layer)
    .map(piece => (piece.is_torn_away, piece.spots.count(spot => cells.has(spot))))
    .filter(((_, count)) => count > 0)
  if takers.has((true, 1009)) { return :rescued }
  if takers.size >= 2 or takers.any(((is_free, _)) => is_free) { return :torn }
  is_covered = roundel.spots.all(spot => (board.top_layer(spot) else layer_count) < layer)
  if is_covered { :hidden } else { :in_sight }
}

test "on a worn board, each creature's fate is what a plain model says" (seed: u32) {
  set_time_limit(2m)
  board = play.worn_desk(seed, 10).board
  for roundel in all_on(seed) {
    expect roundel.fate_on(board) == modeled_fate(roundel, board)
  }
}
