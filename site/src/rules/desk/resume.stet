// Puts a saved desk together again, if it keeps the rules.
part of desk

// The desk as it was left, but dry and with the hand open. Each piece that isn't one of the strips
// has been torn away. It's none if the strips and the scraps don't go with the board.
pub fn Desk.resumed(
  seed: u32,
  take board: Board,
  strips: [Strip],
  scraps: [SavedScrap],
  take specks: Specks,
  in_view: Area,
) -> Desk? {
  for number in 0..board.pieces.size {
    invariant every done in 0..number {
      board.pieces[done].is_torn_away or strips.any(it => it.piece == done)
    }

    if not strips.any(it => it.piece == number) { board.tear_away(number) }
  }

  if scraps.size != min(board.pieces.size - strips.size, most_scraps) { return none }
  if has_repeats(strips.map(it => it.piece)) or has_repeats(scraps.map(it => it.piece)) {
    return none
  }

  if not strips.all(it => it.could_hang_from(board)) { return none }
  for scrap in scraps {
    piece = try board.pieces.get(scrap.piece)
    if not piece.is_torn_away or not scrap.heading.is_direction() { return none }
  }

  var desk = Desk {
    paste: Paste { seed },
    roundels: roundel.all_on(seed),
    flaps: strips.map(it => Flap(it, it.crease.middle)),
    scraps: scraps.map(it => Scrap.resumed(board, it, in_view)),
    board,
    specks,
    remark: :ready,
    in_view,
  }

  desk.chronicle.catch_up(desk.board, desk.roundels)
  desk.look_for_specks()
  desk
}

fn has_repeats(pieces: [Size]) -> Bool {
  claim result == any later in 0..pieces.size {
    any earlier in 0..later { pieces[earlier] == pieces[later] }
  }

  for later in 0..pieces.size {
    if pieces[..later].has(pieces[later]) { return true }
  }

  false
}
