// Boards and desks that are put together cell by cell. They're of board 2, unless a seed is given.
import ../rules/board { Board }
import ../rules/camera
import ../rules/creatures { Creature }
import ../rules/desk { Desk }
import ../rules/grid { Layer, Spot, columns, layer_count, spot_count }
import ../rules/paste { Paste }
import ../rules/pull_limits { Limits }
import ../rules/roundel { Roundel }
import ../rules/scrap { Place, SavedScrap }
import ../rules/specks { Specks }
import ../rules/strip { Strip, strip_joined_to }
import ../rules/vector { Vector, at }

// A desk unit is a pixel on this laptop.
pub const laptop = camera.fitted_to(1280.0, 780.0)
pub const phone = camera.fitted_to(390.0, 800.0)

// This is for pulling at a bare strip, with no flap to work out its limits.
pub const no_limits = Limits { reach: none, longest_run: F64.infinity() }

pub fn spot_of(point: Vector) -> Spot {
  grid.spot_at(point) else panic("the point is on the board")
}

// `count` cells from a corner, in rows of `width`.
pub fn block(column: Int, row: Int, width: Int, count: Int) -> List<Spot> {
  List.filled_by(count, i => (row + i / width) * columns + column + i % width)
}

pub fn roundel_of(creature: Creature, seed: u32 = 2) -> Roundel {
  roundel.all_on(seed)[Int(creature)]
}

pub fn soaked_paste(seed: u32) -> Paste {
  var paste = Paste { seed }
  for x in 0..=760 by 38 {
    for y in 0..=540 by 36 { paste.damp.soak(at(F64(x), F64(y)), 1.0) }
  }

  paste
}

// A piece that has come up. It's a scrap if it's free, and otherwise a flap.
pub data Lifted { layer: Layer = 0, spots: List<Spot>, is_free: Bool = true }

pub fn hanging(take spots: List<Spot>) -> Lifted { Lifted { spots, is_free: false } }

pub fn whole_page(layer: Layer) -> Lifted {
  Lifted { layer, spots: List.filled_by(spot_count, i => i) }
}

fn page_without(layer: Layer, left: [Spot]) -> Lifted {
  kept = Set.of(left)
  Lifted { layer, spots: List<Spot>.filled_by(spot_count, i => i).filter(it => not kept.has(it)) }
}

// A scrap of just this many cells, which has grown out from the roundels and a line between them.
pub fn scrap_round(kinds: [Creature], seed: u32, cell_count: Int) -> Lifted {
  roundels = kinds.map(creature => roundel_of(creature, seed: seed))
  var taken = Set.of(roundels.flat_map(it => it.spots))
  var spot = roundels[0].middle
  end = roundels[roundels.size - 1].middle
  while spot != end {
    across = end % columns - spot % columns
    spot += if across != 0 { across.clamp(-1, 1) } else { (end - spot).clamp(-1, 1) * columns }
    taken.add(spot)
  }

  var spots = List<Spot>(), done = 0
  for first in taken { spots.push(first) }
  while spots.size < cell_count {
    for neighbor in grid.neighbors_of(spots[done]) {
      if not taken.has(neighbor) { spots.push(neighbor) }
      taken.add(neighbor)
    }

    done += 1
  }

  Lifted { spots: spots[..cell_count].list() }
}

pub fn board_with(pieces: [Lifted]) -> Board {
  var holes = List.filled(layer_count, List<Size?>.filled(spot_count, none))
  for number, piece in pieces {
    for spot in piece.spots { holes[piece.layer][spot] = number }
  }

  var board = Board.with_holes(holes, pieces.map(it => it.layer)) else panic("it keeps the rules")
  for number, piece in pieces {
    if piece.is_free { board.tear_away(number) }
  }

  board
}

// If the desk can't hold all of the scraps, it has the last 60.
pub fn desk_with(pieces: [Lifted], seed: u32 = 2) -> Desk {
  board = board_with(pieces)
  place = Place { is_before_board: false, along: 0.5, across: 0.5 }
  var strips = List<Strip>(), scraps = List<SavedScrap>()
  for piece, lifted in pieces {
    if lifted.is_free {
      scraps.push(SavedScrap { piece, heading: at(1.0, 0.0), place })
    } else {
      strips.push(strip_joined_to(board, piece))
    }
  }

  kept = scraps[max(scraps.size - 60, 0)..]
  Desk.resumed(seed, board, strips, kept, Specks(), laptop.in_view) else panic("it's a desk")
}

// Each of the top pages has come off, apart from the cells that are `left` of it.
pub fn desk_with_only(left: [List<Spot>]) -> Desk {
  var pieces = List<Lifted>()
  for layer, kept in left {
    var is_seen = List.filled(spot_count, false)
    for spot in kept { is_seen[spot] = true }
    while is_seen.find(false) is some(first) {
      pieces.push(Lifted { layer, spots: grid.patch_from(first, edit is_seen, _ => true) })
    }
  }

  desk_with(pieces)
}

// All that's left of the herbal is `stuck`, and a flap that hangs by whatever of that it touches.
pub fn desk_with_flap(flap: [Spot], stuck: [Spot]) -> Desk {
  desk_with([page_without(0, flap + stuck), hanging(flap.list())])
}

// Columns 200 to 379 of the herbal's first 240 rows are gone, as 60 scraps of 720 cells.
pub fn desk_of_sixty() -> Desk {
  desk_with(List.filled_by(60, i => Lifted { spots: block(200, 4 * i, 180, 720) }))
}

// The last cell of the herbal is stuck, and the rest of it is in 60 scraps. The smallest has 7
// cells.
pub fn full_desk_with_speck() -> Desk {
  crumbs = List.filled_by(59, i => Lifted { spots: block(0, i, columns, 7 + (i + 30) % 59) })
  desk_with([page_without(0, crumbs.flat_map(it => it.spots) + [spot_count - 1])] + crumbs)
}

// A speck of three cells by three, and the cells of a flap that could hang by it.
pub const nine = block(100, 100, 3, 9)
pub const middle_of_nine = at(203.0, 203.0)
pub const left_of_nine = block(60, 90, 40, 1000)
