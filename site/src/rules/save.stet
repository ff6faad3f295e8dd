// A desk as the text that the browser keeps.
import json { Json }
import ./board { Board }
import ./desk { Desk }
import ./grid { Layer, layer_count, spot_count }
import ./scrap { SavedScrap }
import ./specks { Specks }
import ./strip { Strip }
import ./vector { Area }

// Spots in a row of one layer that the same piece took, or that are all stuck, and how many.
type Run = (Size?, RunLength)
type RunLength = Int where 1 <= it <= spot_count

// The paste and the writing both come from `seed`. Nothing here depends on the window.
data Save {
  seed: u32,
  piece_layers: List<Layer>,
  holes: List<List<Run>>,
  flaps: List<Strip>,
  scraps: List<SavedScrap>,
  ringed_layers: List<Layer>,
}

Save is Json { is_saved = true }

// The hand has to be open, since a scrap has no place until it's put down.
pub fn text_of(desk: Desk) -> Text {
  require desk.grasp is :open

  json.encode(Save {
    seed: desk.paste.seed,
    piece_layers: desk.board.pieces.map(piece => piece.layer),
    holes: desk.board.holes.map(layer => runs_of(layer)),
    flaps: desk.flaps.map(flap => flap.strip),
    scraps: desk.scraps.map(scrap => scrap.saved()),
    ringed_layers: desk.specks.ringed_layers,
  })
}

// It's none if the text can't be read, or breaks a rule of the board.
pub fn desk_from(text: Str, in_view: Area) -> Desk? {
  save = try json.try_decode<Save>(text)

  // A short text could otherwise stand for a great many cells.
  if save.holes.size != layer_count { return none }
  if save.holes.any(runs => runs.sum(run => Int(run.1)) != spot_count) { return none }
  board = try Board.with_holes(save.holes.map(runs => expanded(runs)), save.piece_layers)
  Desk.resumed(save.seed, board, save.flaps, save.scraps, Specks(save.ringed_layers), in_view)
}

spec fn cells_of(runs: [Run]) -> [Size?] {
  runs.flat_map(run => range_list(0, run.1).map(_ => run.0))
}

fn runs_of(holes: [Size?]) -> List<Run> {
  claim cells_of(result) == holes

  var runs = List<Run>(), start = 0
  for end in 1..=holes.size {
    invariant 0 <= start < end and cells_of(runs) == holes[..start]
    invariant every spot in start..min(end, holes.size) { holes[spot] == holes[start] }

    if end < holes.size and holes[end] == holes[start] { continue }
    runs.push((holes[start], end - start))
    start = end
  }

  runs
}

fn expanded(runs: [Run]) -> List<Size?> {
  claim result == cells_of(runs)

  var holes = List<Size?>()
  for (taker, length) in runs { holes.grow_by(length, taker) }
  holes
}
