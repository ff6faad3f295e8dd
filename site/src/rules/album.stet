// The neatest rescue of each creature, from whichever board.
import json { Json }
import ./board { Board }
import ./creatures { Creature }
import ./grid { Spot, spot_count }
import ./roundel
import ./runs { Run, cells_of, expanded, fill_a_page, runs_of }

// A scrap that outlasts its board. `shape` is true at each spot of its hole, and its writing comes
// from `seed`.
pub type Keepsake {
  pub readonly creature: Creature,
  pub readonly seed: u32,
  pub readonly cell_count: Size,
  pub readonly shape: List<Run<Bool>>,
}
  // Whatever was saved, it has the whole roundel that its creature had on its board.
  claim cells_of(@shape).size == spot_count
  claim every spot in roundel.all_on(@seed)[Int(@creature)].spots { cells_of(@shape)[spot] }

// There's a place for each creature, in their order.
pub type Album { pub readonly places: List<Keepsake?> }
  claim @places.size == Creature.all.size
  claim every i, place in @places {
    if place is some(kept) { Int(kept.creature) == i }
  }

spec fn Keepsake.matches(self, board: Board, number: Size) -> Bool {
  piece = board.pieces[number]
  @cell_count == piece.spots.size and every spot: Spot {
    cells_of(@shape)[spot] == (board.taker(piece.layer, spot) == number)
  }
}

// No place has been emptied, or given a scrap that isn't smaller.
spec fn Album.improves_on(self, before: Album) -> Bool {
  every i, place in before.places {
    if place is some(kept) { @places[i] == place or @has_at_most(i, kept.cell_count - 1) }
  }
}

spec fn Album.has_at_most(self, place: Int, cell_count: Int) -> Bool {
  @places[place] is some(kept) and kept.cell_count <= cell_count
}

pub fn Album.new() -> Album {
  claim every place in result.places { place is none }

  Album { places: List<Keepsake?>.filled(Creature.all.size, none) }
}

fn Album.would_take(self, place: Size, cell_count: Size) -> Bool {
  kept = @places[place] else return true
  cell_count < kept.cell_count
}

// Takes in a board's rescues. It can be given the same ones again.
pub fn Album.collect(edit self, board: Board, seed: u32) {
  claim @improves_on(old self)

  // What comes in is a rescue on this board, with exactly the shape of its hole.
  claim every i, painted in roundel.all_on(seed) {
    @places[i] == old @places[i] or any number, piece in board.pieces {
      painted.is_rescued_by(piece)
        and @places[i] is some(kept)
        and kept.seed == seed
        and kept.matches(board, number)
    }
  }

  // No rescue is passed over for a larger one.
  claim every i, painted in roundel.all_on(seed) {
    every piece in board.pieces {
      if painted.is_rescued_by(piece) { @has_at_most(i, piece.spots.size) }
    }
  }

  for i, painted in roundel.all_on(seed) {
    number = painted.rescuer_on(board) else continue
    cell_count = board.pieces[number].spots.size
    if @would_take(i, cell_count) {
      shape = shape_of(board, number)
      @places[i] = Keepsake { creature: painted.creature, seed, cell_count, shape }
    }
  }
}

fn shape_of(board: Board, number: Size) -> List<Run<Bool>> {
  spec layer = board.pieces[number].layer
  claim cells_of(result).size == spot_count
  claim every spot: Spot {
    cells_of(result)[spot] == (board.taker(layer, spot) == number)
  }

  runs_of(board.holes[board.pieces[number].layer].map(taker => taker == number))
}

// Takes in whatever is neater in another album. Of equals, this one's stays.
pub fn Album.merge(edit self, other: Album) {
  claim @improves_on(old self)
  claim every i, place in other.places {
    (@places[i] == old @places[i] or @places[i] == place)
      and if place is some(kept) { @has_at_most(i, kept.cell_count) }
  }

  for i, place in other.places {
    if place is some(kept) and @would_take(i, kept.cell_count) { @places[i] = kept }
  }
}

data SavedKeepsake { seed: u32, cell_count: Size, shape: List<Run<Bool>> }
data SavedAlbum { places: List<SavedKeepsake?> }

SavedAlbum is Json { is_saved = true }

pub fn Album.text(self) -> Text {
  json.encode(SavedAlbum { places: @places.map(place => place.map(kept => kept.saved())) })
}

fn Keepsake.saved(self) -> SavedKeepsake {
  SavedKeepsake { seed: @seed, cell_count: @cell_count, shape: @shape }
}

// It's none if the text can't be read, or has a scrap that couldn't be a rescue.
pub fn Album.from_text(text: Str) -> Album? {
  saved = try json.try_decode<SavedAlbum>(text)
  if saved.places.size != Creature.all.size { return none }
  var album = Album()
  for i, place in saved.places {
    if place is some(kept) { album.places[i] = try kept.checked(Creature.all[i]) }
  }

  album
}

// It has to be in one piece, with as many cells as it says, and the whole roundel among them.
fn SavedKeepsake.checked(self, creature: Creature) -> Keepsake? {
  claim if result is some(kept) { kept.creature == creature }

  if not fill_a_page(@shape) { return none }
  (cells, painted) = (expanded(@shape), roundel.all_on(@seed)[Int(creature)])
  var is_seen = List.filled(spot_count, false)
  if not painted.spots.all(spot => cells[spot])
      or cells.count(is_taken => is_taken) != @cell_count
      or grid.patch_from(painted.middle, edit is_seen, spot => cells[spot]).size != @cell_count {
    return none
  }

  Keepsake { creature, seed: @seed, cell_count: @cell_count, shape: @shape }
}
