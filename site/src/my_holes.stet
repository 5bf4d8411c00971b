// The player's own holes, as they're kept in the browser.
import page
import storage
import widgets/toasts
import ./rules/made { Change, MadeHole }
import ./rules/shelf { HoleId, Shelf, max_holes }

live saved = storage.slot("my holes", Shelf(), from_text: Shelf.from_saved, to_text: Shelf.to_saved)

pub live shelf = @saved.value

// If there's no room, this says so and returns none.
pub fn add(hole: MadeHole) -> HoleId? {
  id = page.uuid()
  if @saved.change(it => it.add(id, hole)) { return id }
  toasts.show("My holes is full, at {max_holes}. Delete one to make room.", kind: :error)
  none
}

pub fn apply(id: HoleId, change: Change) { @saved.change(it => it.apply(id, change)) }

pub fn remove(id: HoleId) { @saved.change(it => it.remove(id)) }
