// Keeps one desk in the browser's storage, which every tab shares.
import page
import widgets/toasts
import ./rules/desk { Desk }
import ./rules/save
import ./rules/vector { Area }

// This area outlasts a browser that's killed, as a phone's often is.
const area = page.StorageArea.unsent
pub const key = "board"

// What was saved when this tab last read it or wrote it.
var known: Text? = none

var has_failed = false

pub fn has_save() -> Bool { @known is not none }

// The desk that has been saved since this tab last looked. It's none if that can't be read.
pub fn newer_desk(in_view: Area) -> Desk? {
  text = Storage.get(area, key)
  if text == @known { return none }
  @known = text
  save.desk_from(try text, in_view)
}

// This replaces whatever is there, so look for a newer desk first.
pub fn keep(desk: Desk) {
  text = save.text_of(desk)
  @known = Storage.get(area, key)
  if text == @known { return }
  if Storage.set(area, key, text) {
    @known = text
  } else if not @has_failed {
    @has_failed = true
    toasts.show("This browser won’t save your board, but you can go on peeling.", kind: :warning)
  }
}
