// A desk as the text that the browser keeps.
import json { Json }
import ./board { Board }
import ./desk { Desk }
import ./grid { Layer, layer_count }
import ./runs { Run, expanded, fill_a_page, runs_of }
import ./scrap { SavedScrap }
import ./specks { Specks }
import ./strip { Strip }
import ./vector { Area }

// The paste and the writing both come from `seed`. Nothing here depends on the window.
data Save {
  seed: u32,
  piece_layers: List<Layer>,
  holes: List<List<Run<Size?>>>,
  flaps: List<Strip>,
  scraps: List<SavedScrap>,
  ringed_layers: List<Layer>,
}

Save is Json { is_saved = true }

// The hand has to be open, since a scrap has no place until it's put down.
pub fn text_of(desk: Desk) -> Text {
  require desk.grasp is :open

  json.encode(Save {
    seed: desk.paste.seed,
    piece_layers: desk.board.pieces.map(piece => piece.layer),
    holes: desk.board.holes.map(layer => runs_of(layer)),
    flaps: desk.flaps.map(flap => flap.strip),
    scraps: desk.scraps.map(scrap => scrap.saved()),
    ringed_layers: desk.specks.ringed_layers,
  })
}

// It's none if the text can't be read, or breaks a rule of the board.
pub fn desk_from(text: Str, in_view: Area) -> Desk? {
  save = try json.try_decode<Save>(text)
  if save.holes.size != layer_count or not save.holes.all(layer => fill_a_page(layer)) {
    return none
  }

  board = try Board.with_holes(save.holes.map(layer => expanded(layer)), save.piece_layers)
  Desk.resumed(save.seed, board, save.flaps, save.scraps, Specks(save.ringed_layers), in_view)
}
