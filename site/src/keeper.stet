// Keeps one desk in the browser's storage.
import page
import widgets/toasts
import ./rules/desk { Desk }
import ./rules/save
import ./rules/vector { Area }

// This area outlasts a browser that's killed, as a phone's often is.
const area = page.StorageArea.unsent
const key = "board"

var has_failed = false

pub fn has_save() -> Bool { Storage.get(area, key) is not none }

// It's none if nothing is saved, or if that can't be read.
pub fn saved_desk(in_view: Area) -> Desk? { save.desk_from(try Storage.get(area, key), in_view) }

pub fn keep(desk: Desk) {
  if Storage.set(area, key, save.text_of(desk)) or @has_failed { return }
  @has_failed = true
  toasts.show("This browser won’t save your board, but you can go on peeling.", kind: :warning)
}
