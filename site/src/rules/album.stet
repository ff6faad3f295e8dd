// The neatest rescue of each creature, from whichever board.
import json { Json }
import ./board { Board }
import ./creatures { Creature }
import ./grid { Spot, spot_count }
import ./roundel { Roundel }
import ./runs { Run, cells_of, expanded, fill_a_page, runs_of }

// A scrap that outlasts its board. `shape` is true at each spot of its hole, and its writing comes
// from `seed`.
pub data Keepsake { seed: u32, cell_count: Size, shape: List<Run<Bool>> }

// There's a place for each creature, in their order.
pub type Album { pub readonly places: List<Keepsake?> }
  claim @places.size == Creature.all.size
  // Whatever was saved, each scrap has the whole roundel that its creature had on its board.
  claim every i, place in @places {
    if place is some(kept) { kept.covers(roundel.all_on(kept.seed)[i]) }
  }

spec fn Keepsake.covers(self, painted: Roundel) -> Bool {
  cells_of(@shape).size == spot_count and every spot in painted.spots { cells_of(@shape)[spot] }
}

spec fn Keepsake.matches(self, board: Board, number: Size) -> Bool {
  piece = board.pieces[number]
  @cell_count == piece.spots.size and every spot: Spot {
    cells_of(@shape)[spot] == (board.taker(piece.layer, spot) == number)
  }
}

// No place has been emptied, or given a scrap that isn't smaller.
spec fn Album.improves_on(self, before: Album) -> Bool {
  every i, place in before.places {
    if place is some(kept) { @places[i] == place or @has_at_most(i, kept.cell_count - 1) }
  }
}

spec fn Album.has_at_most(self, place: Int, cell_count: Int) -> Bool {
  @places[place] is some(kept) and kept.cell_count <= cell_count
}

pub fn Album.new() -> Album {
  claim every place in result.places { place is none }

  Album { places: List<Keepsake?>.filled(Creature.all.size, none) }
}

fn Album.would_take(self, place: Size, cell_count: Size) -> Bool {
  kept = @places[place] else return true
  cell_count < kept.cell_count
}

// Takes in a board's rescues. It can be given the same ones again.
pub fn Album.collect(edit self, board: Board, seed: u32) {
  claim @improves_on(old self)

  // What comes in is a rescue on this board, with exactly the shape of its hole.
  claim every i, painted in roundel.all_on(seed) {
    @places[i] == old @places[i] or any number, piece in board.pieces {
      painted.is_rescued_by(piece)
        and @places[i] is some(kept)
        and kept.seed == seed
        and kept.matches(board, number)
    }
  }

  // No rescue is passed over for a larger one.
  claim every i, painted in roundel.all_on(seed) {
    every piece in board.pieces {
      if painted.is_rescued_by(piece) { @has_at_most(i, piece.spots.size) }
    }
  }

  for i, painted in roundel.all_on(seed) {
    number = painted.rescuer_on(board) else continue
    if @would_take(i, board.pieces[number].spots.size) {
      @places[i] = keepsake_of(board, seed, number)
    }
  }
}

fn keepsake_of(board: Board, seed: u32, number: Size) -> Keepsake {
  claim result.seed == seed and result.matches(board, number)
  claim cells_of(result.shape).size == spot_count

  piece = board.pieces[number]
  shape = runs_of(board.holes[piece.layer].map(taker => taker == number))
  Keepsake { seed, cell_count: piece.spots.size, shape }
}

// Takes in whatever is neater in another album. Of equals, this one's stays.
pub fn Album.merge(edit self, other: Album) {
  claim @improves_on(old self)
  claim every i, place in other.places {
    (@places[i] == old @places[i] or @places[i] == place)
      and if place is some(kept) { @has_at_most(i, kept.cell_count) }
  }

  for i, place in other.places {
    if place is some(kept) and @would_take(i, kept.cell_count) { @places[i] = kept }
  }
}

data SavedAlbum { places: List<Keepsake?> }

SavedAlbum is Json { is_saved = true }

pub fn Album.text(self) -> Text { json.encode(SavedAlbum { places: @places }) }

// It's none if the text can't be read, or has a scrap that couldn't be a rescue.
pub fn Album.from_text(text: Str) -> Album? {
  SavedAlbum { places } = try json.try_decode<SavedAlbum>(text)
  if places.size != Creature.all.size { return none }
  for i, place in places {
    if place is some(kept) and not kept.could_be_of(roundel.all_on(kept.seed)[i]) { return none }
  }

  Album { places }
}

// Whether it's in one piece, with as many cells as it says, and the whole roundel among them.
fn Keepsake.could_be_of(self, painted: Roundel) -> Bool {
  claim if result { @covers(painted) }

  if not fill_a_page(@shape) { return false }
  cells = expanded(@shape)
  var is_seen = List.filled(spot_count, false)
  painted.spots.all(spot => cells[spot])
    and cells.count(is_taken => is_taken) == @cell_count
    and grid.patch_from(painted.middle, edit is_seen, spot => cells[spot]).size == @cell_count
}
