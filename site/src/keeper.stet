// Keeps the map and the hold limit in the browser, where every tab shares them.
import uuid
import ./rules/kept { Kept }
import ./rules/saving { News, Saving, Stored }

pub const key = "map"
const mark_key = "mark"

pub var state = Saving(stored())

fn stored() -> Stored {
  Stored { text: Storage.get(:local, key), mark: Storage.get(:local, mark_key) }
}

pub fn keep(own: Kept) {
  if not @state.status.has_map {
    mark = "{uuid.v4(Random.bytes(16))}"
    if Storage.set(:local, mark_key, mark) { @state.note_mark(mark) }
  }

  text = own.to_text()
  if Storage.set(:local, key, text) {
    @state.note_success(own, text)
  } else {
    @state.note_failure()
  }
}

// Unlike a new limit, an edit ends the offer to bring back a map that was replaced.
pub fn keep_edit(own: Kept) {
  @state.note_edit()
  keep(own)
}

pub fn read_news(own: Kept) -> News { @state.hear(stored(), own) }
