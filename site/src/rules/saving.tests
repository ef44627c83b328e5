import ./samples { town_without }

fn holding(own: Kept, mark: Text = "first") -> Stored { Stored { text: own.to_text(), mark } }

test "a tab goes through every status as its saves fail or succeed, and are wiped" {
  (text, status) = each<(Text?, Status)>((none, :blank), ("[", :unreadable))
  var state = Saving(Stored { text, mark: none })
  expect state.status == status and state.known == Kept { plan: town.first_plan(), limit: 3 }
  state.note_failure()
  expect state.status == :never_saved

  own = town_without(:rose)
  state.note_success(own, own.to_text())
  expect state.status == :saved and state.warning() is none
  state.note_failure()
  expect state.status == :outdated
  expect state.hear(Stored { text: none, mark: none }, own) == News {}
  state.note_failure()
  expect state.status == :lost and state.known == own
}

test "a new mark shows that the map was wiped unheard, and Undo is given that map just once" {
  (own, theirs, later) = (town_without(:rose), town_without(:azure), town_without(:lime))
  (mark, undos) = each(
    ("first", [UndoChange.emptied, :emptied]),
    ("second", [UndoChange.only_own_map, :left_alone]),
  )
  var state = Saving(holding(own))
  expect state.hear(holding(theirs, mark), own) == News { plan: theirs.plan, undo: undos[0] }
  expect state.hear(holding(later, mark), theirs) == News { plan: later.plan, undo: undos[1] }
  expect (state.warning() is not none) == (mark == "second")
  state.note_edit()
  expect state.warning() is none
}
