// Keeps the map and the hold limit in the browser.
import ./rules/kept { Kept }
import ./rules/town

const key = "map"

pub table Trouble | message: Str {
  unreadable      | "The saved map couldn't be read, so this is the town again."
  unsaved         | "This map isn't saved, so a reload would lose it."
}

var text = Storage.get(:local, key)
var found: Kept? = if @text is some(text) { Kept.from_text(text) } else { none }

// What the page opens with.
pub live kept = @found else Kept { plan: town.first_plan(), limit: 3 }

pub var trouble: Trouble? = if @text is not none and @found is none { :unreadable } else { none }

pub fn keep(kept: Kept) {
  @trouble = if Storage.set(:local, key, kept.to_text()) { none } else { :unsaved }
}
