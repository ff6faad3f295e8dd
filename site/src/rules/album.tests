import ../helpers/play
import ../helpers/samples { Lifted, board_with, roundel_of, scrap_round }

fn rescue(edit album: Album, kinds: [Creature], seed: u32, cell_count: Int) {
  board = board_with([scrap_round(kinds, seed, cell_count)])
  expect kinds.all(creature => roundel_of(creature, seed: seed).fate_on(board) == :rescued)
  album.collect(board, seed)
}

// The board and the count of cells in a place.
fn entry(album: Album, creature: Creature) -> (u32, Size)? {
  album.places[Int(creature)].map(kept => (kept.seed, kept.cell_count))
}

test "a place keeps the scrap with the fewest cells, and of equals the earlier" {
  var album = Album()
  rescue(edit album, [:snail], 2, 5000)
  rescue(edit album, [:snail], 3, 5000)
  rescue(edit album, [:snail], 4, 6000)
  expect entry(album, :snail) == some((2, 5000))
  rescue(edit album, [:snail], 5, 4999)
  expect entry(album, :snail) == some((5, 4999)) and entry(album, :bee) is none
  rescue(edit album, [:snail, :bee], 6, 20_000)
  expect entry(album, :snail) == some((5, 4999)) and entry(album, :bee) == some((6, 20_000))
  expect album.places[2..].all(place => place is none)
}

test "one scrap may fill two places" {
  var album = Album()
  rescue(edit album, [:snail, :bee], 6, 20_000)
  (snail, bee) = (album.places[0]?.saved(), album.places[1]?.saved())
  expect snail is not none and snail == bee
}

test "a flap that has a whole creature adds nothing, and nor does a scrap that lacks a cell" {
  var album = Album()
  spots = roundel_of(:snail).spots
  album.collect(board_with([Lifted { spots, is_free: false }]), 2)
  album.collect(board_with([Lifted { spots: spots[1..].list() }]), 2)
  expect album == Album()
}

test "two albums merge place by place, and of equals the first's stays" {
  var first = Album(), second = Album()
  rescue(edit first, [:snail], 2, 2000)
  rescue(edit second, [:snail], 3, 2000)
  rescue(edit first, [:bee], 4, 2000)
  rescue(edit second, [:bee], 5, 1999)
  first.merge(second)
  first.merge(Album())
  expect entry(first, :snail) == some((2, 2000)) and entry(first, :bee) == some((5, 1999))
}

test "a worn board's rescues are read back with the shapes of their holes" (seed: u32) {
  set_time_limit(2m)
  board = play.worn_desk(seed, 10).board
  var album = Album()
  album.collect(board, seed)
  expect Album.from_text(album.text()) == album
  for i, painted in roundel.all_on(seed) {
    expect (album.places[i] is not none) == (painted.fate_on(board) == :rescued)
    cells = expanded((album.places[i] else continue).shape)
    expect board.pieces.any(piece => {
      piece.spots.size == cells.count(it => it) and piece.spots.all(spot => cells[spot])
    })
  }
}

fn is_refused(change: fn(edit SavedKeepsake)) -> Bool {
  var album = Album()
  rescue(edit album, [:snail], 2, 2000)
  var places = album.places.map(place => place.map(kept => kept.saved()))
  if edit places[0] is some(kept) { change(edit kept) }
  Album.from_text(json.encode(SavedAlbum { places })) is none
}

fn flip(edit kept: SavedKeepsake, spot: Spot) {
  var cells = expanded(kept.shape)
  cells[spot] = not cells[spot]
  kept.shape = runs_of(cells)
}

test "a saved album with a scrap that isn't a rescue is refused" {
  expect not is_refused(_ => {})
  expect is_refused(kept => kept.seed = 3)
  expect is_refused(kept => kept.cell_count = 1999)
  expect is_refused(kept => kept.shape.push((false, 1)))

  // It has a stray cell, which may be counted, or it lacks one of the creature's.
  expect is_refused(kept => flip(edit kept, 0))
  for (spot, cell_count) in [(0, 2001), (roundel_of(:snail).spots[0], 1999)] {
    expect is_refused(kept => {
      flip(edit kept, spot)
      kept.cell_count = cell_count
    })
  }
}

test "text that isn't an album of twelve places is refused" {
  expect Album.from_text(Album().text()) == Album()
  expect Album.from_text(each("", `{}`, "null", `{"places":[null]}`)) is none
}
