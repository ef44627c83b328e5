// Whether this tab's map is saved, and what it makes of another tab's changes. keeper.stet does the
// reading and writing.
import ./fleet { HoldLimit }
import ./kept { Kept }
import ./plan { Plan }
import ./town

// What the browser holds. A tab isn't always told of a wipe. So whoever saves where there's no map
// leaves a new mark, by which the other tabs can tell that the map they knew was lost, and not just
// edited.
pub data Stored { text: Text?, mark: Text? }

pub table Trouble | message: Str {
  unreadable      | "The saved map couldn't be read, so this is the town again."
  unsaved         | "This map isn't saved, so a reload would lose it."
}

const offer_of_undo = "Undo brings back your unsaved map, replaced by another tab."

// `has_map` is whether the browser holds a map that can be read.
pub table Status | has_map: Bool | trouble: Trouble? {
  blank          | false         | none         // The tab opened with nothing kept.
  unreadable     | false         | :unreadable  // It opened on something damaged.
  never_saved    | false         | :unsaved     // After either of those, every save has failed.
  saved          | true          | none         // The browser has this tab's map and limit.
  outdated       | true          | :unsaved     // It has others, since a save failed or was lost.
  lost           | false         | :unsaved     // It was wiped or damaged while the tab was open.
}

// `seen` is what the browser held when this tab last read or wrote it. `known` is the last of those
// that could be read, or else the town. `is_replaced` is whether Undo's one step is to an unsaved
// map that another tab's has replaced.
pub type Saving {
  pub readonly status: Status,
  pub readonly known: Kept,
  seen: Stored,
  is_replaced: Bool = false,
}
  claim if @is_replaced { @status is :saved | :outdated | :lost }

pub fn Saving.new(take seen: Stored) -> Saving {
  if seen.read() is some(known) { return Saving { status: :saved, known, seen } }
  status: Status = if seen.text is none { :blank } else { :unreadable }
  Saving { status, known: Kept { plan: town.first_plan(), limit: 3 }, seen }
}

fn Stored.read(self) -> Kept? { Kept.from_text(try @text) }

// All that the page has to say about saving.
pub fn Saving.warning(self) -> Text? {
  var sentences = List<Text>()
  if @is_replaced { sentences.push(offer_of_undo) }
  if @status.trouble is some(trouble) { sentences.push(trouble.message) }
  if sentences.is_empty() { none } else { sentences.join(" ") }
}

// ## This tab's changes

pub fn Saving.note_mark(edit self, take mark: Text) { @seen.mark = mark }

pub fn Saving.note_success(edit self, take own: Kept, take text: Text) {
  (@status, @known, @seen.text) = (:saved, own, text)
}

pub fn Saving.note_failure(edit self) {
  @status = match @status {
    :blank | :unreadable | :never_saved => :never_saved
    :saved | :outdated => :outdated
    :lost => :lost
  }
}

pub fn Saving.note_edit(edit self) { @is_replaced = false }

// ## Another tab's

// The map and the limit that another tab has changed, each of which is none if it hasn't.
pub data News { plan: Plan? = none, limit: HoldLimit? = none, undo: UndoChange = :left_alone }

pub type UndoChange = left_alone | emptied | only_own_map

// `own` is what this tab has, which may not have been saved.
pub fn Saving.hear(edit self, stored: Stored, own: Kept) -> News {
  before = replace(edit @seen, stored)
  if stored.text == before.text { return News {} }
  theirs = stored.read() else {
    // What's been wiped or damaged takes nothing away from an open tab.
    @status = :lost
    return News {}
  }

  var news = News {}
  if theirs.limit != @known.limit { news.limit = theirs.limit }
  if theirs.plan != @known.plan {
    was_lost = @status == :lost or (@status.has_map and stored.mark != before.mark)
    was_saved = not was_lost and own.plan.is_same_map_as(@known.plan)
    news.plan = theirs.plan
    news.undo = if @is_replaced {
      :left_alone
    } else if was_saved or own.plan.is_same_map_as(theirs.plan) {
      :emptied
    } else {
      :only_own_map
    }
  }

  own_now = Kept { plan: news.plan else own.plan, limit: news.limit else own.limit }
  @status = if own_now == theirs { :saved } else { :outdated }
  @known = theirs
  if news.undo == :only_own_map { @is_replaced = true }
  news
}
