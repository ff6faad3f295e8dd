// Keeps one desk and the album in the browser's storage, which every tab shares.
import page
import ./notices
import ./rules/album { Album }
import ./rules/desk { Desk }
import ./rules/save
import ./rules/vector { Area }

// This area outlasts a browser that's killed, as a phone's often is.
const area = page.StorageArea.unsent
pub const board_key = "board"
pub const album_key = "album"

// This has all that has been saved, and any rescues that the browser wouldn't save.
pub var album = Album()

// What was saved when this tab last read it or wrote it.
var known_board: Text? = none
var known_album: Text? = none

// The keys that the browser has refused to save.
var refused = Set<Text>()

// After a crash, the area has older texts or none, until the latest are put back. One that's
// written before then stays, and the latest is lost for good.
var is_recovered = false

// Nothing says when that's over, but it comes first in the queue of calls for files. So this asks
// for one, and needs no answer. test/early_hand.mjs would notice if the order changed.
pub fn wait_for_recovery() {
  _ = await Storage.get_file(board_key)
  @is_recovered = true
}

pub fn has_saved_board() -> Bool { @known_board is not none }

// The desk that has been saved since this tab last looked. It's none if that can't be read.
pub fn newer_desk(in_view: Area) -> Desk? {
  text = Storage.get(area, board_key)
  if text == @known_board { return none }
  @known_board = text
  save.desk_from(try text, in_view)
}

// This replaces whatever is there, so look for a newer desk first.
pub fn keep(desk: Desk) {
  text = save.text_of(desk)
  @known_board = Storage.get(area, board_key)
  if text != @known_board and write(board_key, text) { @known_board = text }
  keep_album(desk)
}

// Takes in the album that has been saved since this tab last looked. Returns false if that can't be
// read.
pub fn read_album() -> ignorable Bool {
  text = Storage.get(area, album_key)
  if text == @known_album { return true }
  @known_album = text
  var saved = Album.from_text(text else return true) else return false
  saved.merge(@album)
  @album = saved
  true
}

// The saved album is read first, since its scraps came earlier than this desk's.
pub fn collect_rescues(desk: Desk) {
  read_album()
  @album.collect(desk.board, desk.paste.seed)
}

pub fn keep_album(desk: Desk) {
  collect_rescues(desk)
  text = @album.text()
  if text != @known_album and write(album_key, text) { @known_album = text }
}

// Once the board has been refused, there's no need to say so of the album too.
fn write(name: Str, text: Str) -> Bool {
  if not @is_recovered { panic("a write now could lose what a crash took") }
  if Storage.set(area, name, text) { return true }
  if not @refused.has(name) and not @refused.has(board_key) {
    notices.warn("This browser won’t save your {name}, but you can go on peeling.")
  }

  @refused.add(name)
  false
}
