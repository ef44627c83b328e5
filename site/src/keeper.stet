// Keeps the map and the hold limit in the browser, where every tab shares them.
import uuid
import ./rules/fleet { HoldLimit }
import ./rules/kept { Kept }
import ./rules/plan { Plan }
import ./rules/town

pub const key = "map"

// A tab isn't always told of a wipe. So whoever saves where there's no map leaves a new mark, by
// which the other tabs can tell that the map they knew was lost, and not just edited.
const mark_key = "mark"

pub table Trouble | message: Str {
  unreadable      | "The saved map couldn't be read, so this is the town again."
  unsaved         | "This map isn't saved, so a reload would lose it."
}

// These are what the browser held when this tab last read or wrote it.
var text = Storage.get(:local, key)
var mark = Storage.get(:local, mark_key)

// This is the last that could be read, which may since have been wiped or damaged.
var found = read(@text)
var is_wiped = false

pub live kept = @found else Kept { plan: town.first_plan(), limit: 3 }
pub var trouble: Trouble? = if @text is not none and @found is none { :unreadable } else { none }

fn read(text: Text?) -> Kept? { Kept.from_text(try text) }

pub fn keep(kept: Kept) {
  if @found is none or @is_wiped {
    fresh = "{uuid.v4(Random.bytes(16))}"
    if Storage.set(:local, mark_key, fresh) { @mark = fresh }
  }

  written = kept.to_text()
  if Storage.set(:local, key, written) {
    (@text, @found, @is_wiped, @trouble) = (written, kept, false, none)
  } else {
    @trouble = :unsaved
  }
}

// The map and the limit that another tab has changed, each of which is none if it hasn't.
// `was_saved` is whether this tab's own map was kept until then.
pub data News { plan: Plan? = none, limit: HoldLimit? = none, was_saved: Bool = false }

// `own` is what this tab has, which may not have been saved.
pub fn read_news(own: Kept) -> News {
  newest = Storage.get(:local, key)
  last_mark = replace(edit @mark, Storage.get(:local, mark_key))
  if newest == @text { return News {} }
  was_wiped = @is_wiped or (@found is not none and @mark != last_mark)
  @text = newest

  // What's been wiped or damaged takes nothing away from an open tab.
  (@is_wiped, @trouble) = (true, :unsaved)
  now = read(newest) else return News {}
  news = News {
    plan: if now.plan == @kept.plan { none } else { now.plan },
    limit: if now.limit == @kept.limit { none } else { now.limit },
    was_saved: not was_wiped and own.plan.is_same_map_as(@kept.plan),
  }

  (@found, @is_wiped) = (now, false)
  if now == Kept { plan: news.plan else own.plan, limit: news.limit else own.limit } {
    @trouble = none
  }

  news
}
