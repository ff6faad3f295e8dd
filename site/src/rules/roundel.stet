// Where each creature is on a board, and what has become of it.
import ./board { Board }
import ./creatures { Creature }
import ./dice { Dice }
import ./grid { Spot, columns, rows }

// These are all in cells. The margin is from a roundel's middle to the board's side, and the
// spacing is between two middles.
pub const radius = 18
const margin = 32
const spacing = 44

pub table Fate | text: Str {
  hidden       | "hidden"
  in_sight     | "in sight"
  torn         | "torn"
  rescued      | "rescued"
}

// The cells of its page that a creature fills.
pub type Roundel {
  pub readonly creature: Creature,
  pub readonly middle: Spot,
  pub readonly spots: List<Spot>,
}
  claim every spot: Spot { @spots.has(spot) == (squared_gap(spot, @middle) <= 18 * 18) }

fn squared_gap(first: Spot, second: Spot) -> Int {
  (across, down) = (first % columns - second % columns, first / columns - second / columns)
  across * across + down * down
}

// Spots that are more than 18 rows apart in their order can't be within 18 cells.
proof fn far_in_order(first: Spot, second: Spot) {
  claim (first - second).abs() <= 18 * columns or squared_gap(first, second) > 18 * 18

  (across, down) = (first % columns - second % columns, first / columns - second / columns)
  prove down.abs() <= 18 or down * down > 18 * 18
  prove down.abs() != 18 or down * down == 18 * 18
  prove across == 0 or across * across > 0
}

// No spot is within 18 cells of two that are more than 36 apart.
proof fn apart(first: Spot, second: Spot, spot: Spot) {
  require squared_gap(first, second) > 36 * 36
  claim squared_gap(spot, first) > 18 * 18 or squared_gap(spot, second) > 18 * 18

  (a, b) = (spot % columns - first % columns, spot / columns - first / columns)
  (c, d) = (spot % columns - second % columns, spot / columns - second / columns)

  // Across and down alike, the gap between the middles is limited by the spot's gaps from them.
  prove (c - a) * (c - a) <= 2 * a * a + 2 * c * c
  prove (d - b) * (d - b) <= 2 * b * b + 2 * d * d
}

fn Roundel.new(creature: Creature, middle: Spot) -> Roundel {
  claim result.creature == creature and result.middle == middle

  prove every spot: Spot {
    (spot - middle).abs() <= 18 * columns or squared_gap(spot, middle) > 18 * 18
  } by {
    far_in_order(spot, middle)
  }

  var spots = List<Spot>()
  for spot in max(middle - radius * columns, 0)..min(
    middle + radius * columns + 1,
    grid.spot_count,
  ) {
    invariant every other: Spot {
      spots.has(other) == (other < spot and squared_gap(other, middle) <= 18 * 18)
    }

    if squared_gap(spot, middle) <= radius * radius { spots.push(spot) }
  }

  Roundel { creature, middle, spots }
}

// A saved board or album only has the board's number, so these places can never change.
pub fn all_on(seed: u32) -> List<Roundel> {
  claim result.map(it => it.creature) == Creature.all

  // No two overlap, even on different pages.
  claim every later in 0..result.size {
    every earlier in 0..later {
      every spot in result[later].spots { not result[earlier].spots.has(spot) }
    }
  }

  var dice = Dice(seed, 20), roundels = List<Roundel>()
  for creature in Creature.all {
    middle = clear_spot(creature, roundels, edit dice)
    prove every other in roundels {
      every spot in other.spots { squared_gap(spot, middle) > 18 * 18 }
    } by {
      apart(middle, other.middle, spot)
    }

    roundels.push(Roundel(creature, middle))
  }

  roundels
}

// The others are too few to leave no room, so this always ends.
fn clear_spot(creature: Creature, others: [Roundel], edit dice: Dice) -> Spot {
  claim every other in others { squared_gap(result, other.middle) > 36 * 36 }

  loop {
    column = margin + dice.below(columns - 2 * margin)
    row = margin + dice.below(rows - 2 * margin)
    spot = row * columns + column

    // A board opens with a corner folded over, and a strip along its foot that shows three pages.
    is_near_opening = creature.layer < 3 and (row > 145 or (column < 130 and row < 105))
    if not is_near_opening and others.all(it => squared_gap(spot, it.middle) >= spacing * spacing) {
      return spot
    }
  }
}

// Whether a piece has come free with every cell of the creature.
pub spec fn Roundel.is_rescued_by(self, piece: board.Piece) -> Bool {
  piece.is_torn_away
    and piece.layer == @creature.layer
    and every spot in @spots { piece.spots.has(spot) }
}

spec fn Roundel.is_touched_by(self, piece: board.Piece) -> Bool {
  piece.layer == @creature.layer and any spot in @spots { piece.spots.has(spot) }
}

pub fn Roundel.fate_on(self, board: Board) -> Fate {
  claim (result == :rescued) == any piece in board.pieces { @is_rescued_by(piece) }
  claim (result == :torn) == any number, piece in board.pieces {
    @is_touched_by(piece)
      and ((piece.is_torn_away and not @is_rescued_by(piece))
        or any other, second in board.pieces { other != number and @is_touched_by(second) })
  }

  claim (result == :hidden) == every spot in @spots {
    any above in 0..@creature.layer { board.is_stuck(above, spot) }
  }

  layer = @creature.layer
  if @spots.first_where(spot => not board.is_stuck(layer, spot)) is some(first) {
    taker = board.taker(layer, first)
    if board.state(layer, first) == :torn_away {
      return if @spots.all(spot => board.taker(layer, spot) == taker) { :rescued } else { :torn }
    }

    is_shared =
      @spots.any(spot => not board.is_stuck(layer, spot) and board.taker(layer, spot) != taker)
    return if is_shared { :torn } else { :in_sight }
  }

  if @spots.any(spot => board.is_exposed(layer, spot)) { :in_sight } else { :hidden }
}

// The number of the piece that has rescued the creature, if one has.
pub fn Roundel.rescuer_on(self, board: Board) -> Size? {
  claim if result is some(number) { number < board.pieces.size }
  claim every number, piece in board.pieces { (result == number) == @is_rescued_by(piece) }

  if @fate_on(board) == :rescued { board.taker(@creature.layer, @middle) } else { none }
}
