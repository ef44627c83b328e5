// Keeps the map and the hold limit in the browser, where every tab shares them.
import ./rules/fleet { HoldLimit }
import ./rules/kept { Kept }
import ./rules/plan { Plan }
import ./rules/town

pub const key = "map"

pub table Trouble | message: Str {
  unreadable      | "The saved map couldn't be read, so this is the town again."
  unsaved         | "This map isn't saved, so a reload would lose it."
}

// These are what the browser held when this tab last read or wrote it.
var text = Storage.get(:local, key)
var found = read(@text)

pub live kept = @found else Kept { plan: town.first_plan(), limit: 3 }
pub var trouble: Trouble? = if @text is not none and @found is none { :unreadable } else { none }

fn read(text: Text?) -> Kept? { Kept.from_text(try text) }

pub fn keep(kept: Kept) {
  written = kept.to_text()
  if Storage.set(:local, key, written) {
    (@text, @found, @trouble) = (written, kept, none)
  } else {
    @trouble = :unsaved
  }
}

// The map and the limit that another tab has changed, each of which is none if it hasn't.
pub data News { plan: Plan? = none, limit: HoldLimit? = none }

// `own` is what this tab has, which may not have been saved.
pub fn read_news(own: Kept) -> News {
  newest = Storage.get(:local, key)
  if newest == @text { return News {} }
  @text = newest

  // What's been wiped or damaged takes nothing away from an open tab.
  @trouble = :unsaved
  now = read(newest) else return News {}
  news = News {
    plan: if now.plan == @kept.plan { none } else { now.plan },
    limit: if now.limit == @kept.limit { none } else { now.limit },
  }

  @found = now
  if now == Kept { plan: news.plan else own.plan, limit: news.limit else own.limit } {
    @trouble = none
  }

  news
}
