// What outlasts a reload, and what one tab sees of another.
import clock { FakeRandom }
import shading { Vec2, round }
import test_tabs { BrowserTab, css, open_tab, wait }
import ./aim
import ./landmarks {
  Gesture, below_town, beside_lime, by_faraday, copper_row, dynamo_stop, faraday_stop, on_azure,
  on_lime, on_rose, past_dynamo, past_faraday, red_switch, watt_wharf,
}
import ./readings { Figures, expect_ledger_adds_up, figures, kept_in, shows_closed, shows_flywheel }
import ./rules/fleet { HoldLimit }
import ./rules/kept { Kept }
import ./rules/plan { Plan }
import ./rules/samples { level_track, town_without }
import ./rules/town
import ./steps {
  Keyboard, begin_mouse_drag, click_at, draw, mouse_drag, move_mouse, open_town, use_tool,
}
import ./tools
import ./world { World }

with test_tabs

// Closes a switch, shifts Dynamo, draws a line, lays a cable, moves the flywheel and ends all
// holds.
fn build(tab: BrowserTab) {
  changes: List<(Text, List<Vec2>)> = [
    ("Shift", [red_switch]),
    ("Shift", [dynamo_stop, past_dynamo]),
    ("Line", below_town),
    ("Cable", [copper_row, watt_wharf]),
    ("Shift", [by_faraday, on_lime]),
  ]
  tab.set_gpu_drawing(false)
  for (tool, path) in changes {
    tab.click(tool)
    mouse_drag(tab, path)
  }

  tab.type("Hold limit", "0")
}

fn expect_built(tab: BrowserTab) {
  draw(tab)
  expect tab.count(css(".name")) == 22
  expect shows_closed(tab, red_switch) and shows_closed(tab, copper_row.mix(watt_wharf, 0.5))
  expect shows_flywheel(tab, beside_lime) and not shows_flywheel(tab, by_faraday)
  tab.set_gpu_drawing(false)
}

test "a reload keeps each finished change and the limit, but not a drag in progress" {
  set_time_limit(240s)
  tab = open_town()
  dynamo = tab.bounding_box(css(".name", text: "Dynamo"))
  build(tab)
  (names, boxes) = (tab.texts(css(".name")), tab.bounding_boxes(css(".name")))
  expect not boxes.has(dynamo)
  begin_mouse_drag(tab, [faraday_stop, past_faraday])
  expect tab.bounding_boxes(css(".name")) != boxes

  tab.reload()
  always(() => tab.count(css(".hold")) == 0, () => wait(100ms))
  expect_built(tab)
  expect tab.texts(css(".name")) == names and tab.bounding_boxes(css(".name")) == boxes
  expect tab.is_disabled("Undo") and tab.value("Hold limit") == "0"
}

test "a limit that's set during a drag is kept without the drag" {
  set_time_limit(240s)
  tab = open_town()
  tab.set_gpu_drawing(false)
  at_first = tab.bounding_boxes(css(".name"))
  begin_mouse_drag(tab, [faraday_stop, past_faraday])
  tab.press_in("Hold limit", "right")
  expect tab.bounding_boxes(css(".name")) != at_first
  tab.reload()
  wait(50ms)
  expect tab.bounding_boxes(css(".name")) == at_first and tab.value("Hold limit") == "4"
}

test "a map with every line erased is kept too" {
  set_time_limit(240s)
  tab = open_town()
  for point in [on_rose, on_azure, on_lime] { use_tool(tab, "Erase", [point]) }
  tab.reload()
  draw(tab)
  expect tab.count(css(".name")) == 0 and figures(tab).recovered == 0 and alerts(tab).is_empty()
}

// ## Starting over

test "Start over brings back the town as one step of Undo, with the same limit and ledger" {
  set_time_limit(240s)
  tab = open_town()
  at_first = tab.bounding_boxes(css(".name"))
  expect tab.is_disabled("Start over")
  build(tab)
  tab.reload()
  wait(1s)
  (built, before) = (tab.bounding_boxes(css(".name")), figures(tab))

  tab.click("Start over")
  expect figures(tab) == Figures { ..before, stored: 0, heat: before.heat + before.stored }
  expect_ledger_adds_up(tab)
  expect tab.is_disabled("Start over") and tab.value("Hold limit") == "0"
  draw(tab)
  expect tab.bounding_boxes(css(".name")) == at_first
  expect shows_flywheel(tab, by_faraday) and not shows_closed(tab, red_switch)

  tab.set_gpu_drawing(false)
  tab.click("Undo")
  expect tab.is_disabled("Undo")
  tab.reload()
  wait(50ms)
  expect_built(tab)
  expect tab.bounding_boxes(css(".name")) == built
}

// ## Two tabs

fn open_two_towns() -> (BrowserTab, BrowserTab) {
  first = open_town()
  first.set_gpu_drawing(false)
  second = open_town()
  second.set_gpu_drawing(false)
  (first, second)
}

test "a line that's erased in one tab goes from the other, which loses its Undo and its drag" {
  set_time_limit(240s)
  (first, second) = open_two_towns()
  click_at(second, red_switch)
  expect second.is_enabled("Undo") and first.is_disabled("Undo")
  begin_mouse_drag(second, [faraday_stop, past_faraday])
  before = figures(second)

  first.click("Erase")
  click_at(first, on_azure)
  expect second.count(css(".name")) == 14 and second.is_disabled("Undo")
  expect figures(second) == before
  second.pointer_up()
  expect second.bounding_boxes(css(".name")) == first.bounding_boxes(css(".name"))
  expect second.is_disabled("Undo") and first.is_enabled("Undo")
  wait(200ms)
  expect_ledger_adds_up(second)
  draw(first)
  expect shows_closed(first, red_switch)
}

test "a limit that's set in one tab applies in the other, which keeps its Undo and its drag" {
  set_time_limit(240s)
  (first, second) = open_two_towns()
  begin_mouse_drag(second, [faraday_stop])
  expect second.count(css(".hold")) > 0
  first.type("Hold limit", "0")
  expect second.count(css(".hold")) == 0 and second.value("Hold limit") == "0"
  move_mouse(second, past_faraday)
  second.pointer_up()
  first.type("Hold limit", "1")
  expect second.is_enabled("Undo")
}

test "a tab that missed another's change doesn't save its old map over it" {
  var plan = town.first_plan()
  plan.remove_line(:azure)
  tab = open_tab("/")
  tab.store(:local, "map", Kept { plan, limit: 7 }.to_text(), is_heard: false)
  tab.type("Hold limit", "5")
  expect kept_in(tab) == Kept { plan, limit: 5 } and tab.is_enabled("Start over")
}

test "what's wiped or damaged under an open tab leaves its map alone, and it says that's unsaved" {
  var plan = town.first_plan()
  plan.remove_line(:azure)
  tab = open_tab("/")
  tab.store(:local, "map", Kept { plan, limit: 7 }.to_text())
  tab.store(:local, "map", if each(true, false) { "[" } else { none })
  expect tab.value("Hold limit") == "7" and alerts(tab) == [unsaved]
  tab.type("Hold limit", "5")
  expect kept_in(tab) == Kept { plan, limit: 5 } and alerts(tab).is_empty()
}

// ## Trouble

const unreadable = "The saved map couldn't be read, so this is the town again."
const unsaved = "This map isn't saved, so a reload would lose it."

fn alerts(tab: BrowserTab) -> List<Text> { tab.texts(css("aside [role=alert]")) }

test "if what's kept is damaged, the page opens on the town with a limit of 3 s, and says so" {
  set_time_limit(240s)
  tab = open_town()
  (town_names, town_figures) = (tab.bounding_boxes(css(".name")), figures(tab))
  build(tab)
  text = tab.stored(:local, "map") else panic("it's kept")
  three_more = List.filled_by(3, post => `{"line":"rose","post":` + "{post}\},").join("")
  damaged = [
    text.first_bytes(text.size / 2),
    text.replace(`"flywheels":[`, `"flywheels":[` + three_more),
    text.replace(`"stops":[`, `"stops":[{"place":{"line":"pearl","post":5},"name":"Nowhere"},`),
  ]
  for broken in damaged {
    tab.store(:local, "map", broken, is_heard: false)
    tab.reload()
    wait(50ms)
    expect tab.bounding_boxes(css(".name")) == town_names and figures(tab) == town_figures
    expect tab.value("Hold limit") == "3" and alerts(tab) == [unreadable]
  }

  click_at(tab, red_switch)
  expect alerts(tab).is_empty()
}

test "a kept line that's as far off as can be doesn't stop the page, and Start over gets rid of it" {
  set_time_limit(240s)
  var plan = town.first_plan()
  plan.add_line(level_track(14, 999_999))
  tab = open_town()
  at_first = tab.bounding_boxes(css(".name"))
  tab.store(:local, "map", Kept { plan, limit: 8 }.to_text())
  tab.reload()
  draw(tab)
  expect tab.count(css(".name")) == 22 and alerts(tab).is_empty()
  tab.click("Start over")
  draw(tab)
  expect tab.bounding_boxes(css(".name")) == at_first
}

test "with the storage full, play goes on, and the page says so until a save succeeds" {
  set_time_limit(240s)
  tab = open_town()
  tab.set_storage_full(true)
  use_tool(tab, "Shift", [red_switch])
  expect shows_closed(tab, red_switch) and alerts(tab) == [unsaved]
  tab.set_gpu_drawing(false)
  tab.set_storage_full(false)
  tab.set_frame_rate(2)
  wait(10s)
  expect alerts(tab) == [unsaved]

  // Saving the limit saves the map with it.
  tab.type("Hold limit", "5")
  expect alerts(tab).is_empty()
  tab.set_frame_rate(60)
  tab.reload()
  draw(tab)
  expect shows_closed(tab, red_switch)
}

// ## An unsaved map

const replaced = "Undo brings back your unsaved map, replaced by another tab."

// A tab that's frozen, or that wipes the storage itself, isn't told of that.
type Mishap = storage_full | wiped | wiped_unheard

test "one Undo brings back an unsaved map, after any number of another tab's changes" {
  set_time_limit(240s)
  mishap = each(Mishap.storage_full, :wiped, :wiped_unheard)
  first = open_town()
  first.set_storage_full(mishap == :storage_full)
  use_tool(first, "Line", below_town)
  first.set_gpu_drawing(false)
  first.set_storage_full(false)
  if mishap != :storage_full { first.store(:local, "map", none, is_heard: mishap == :wiped) }

  second = open_town()
  second.set_gpu_drawing(false)
  second.type("Hold limit", "4")
  click_at(second, red_switch)
  second.click("Erase")
  click_at(second, on_azure)
  expect first.count(css(".name")) == 14 and alerts(first) == [replaced]

  first.click("Undo")
  expect alerts(first).is_empty() and first.is_disabled("Undo")
  first.reload()
  wait(50ms)
  expect first.count(css(".name")) == 22 and first.value("Hold limit") == "4"
  expect kept_in(first) == Kept { plan: after(town.first_plan(), :draw_line), limit: 4 }
}

test "an unsaved map is still offered after a new limit or a second wipe, but not after an edit" {
  tab = open_tab("/")
  tab.store(:local, "map", town_without(:rose).to_text())
  tab.store(:local, "map", none)
  tab.store(:local, "map", town_without(:azure).to_text())
  tab.type("Hold limit", "5")
  tab.store(:local, "map", none)
  expect alerts(tab) == ["{replaced} {unsaved}"]
  tab.store(:local, "map", town_without(:lime).to_text())
  expect alerts(tab) == [replaced]
  if each(true, false) {
    tab.click("Undo")
    expect kept_in(tab) == town_without(:rose)
  } else {
    tab.click("Start over")
    expect alerts(tab).is_empty()
    tab.store(:local, "map", town_without(:azure).to_text())
    expect tab.is_disabled("Undo")
  }
}

test "the offer takes no more of the panel than the warning did, so a trial's figures stay in view" {
  tab = open_tab("/")
  tab.resize(1280, 720)
  tab.store(:local, "map", town_without(:rose).to_text())
  tab.store(:local, "map", none)
  warning = tab.bounding_box(css("aside [role=alert]"))
  tab.store(:local, "map", town_without(:azure).to_text())
  expect alerts(tab) == [replaced] and tab.bounding_box(css("aside [role=alert]")) == warning
}

test "a map is replaced as usual if only its limit wasn't saved" {
  tab = open_tab("/")
  tab.store(:local, "map", town_without(:rose).to_text())
  tab.set_storage_full(true)
  tab.type("Hold limit", "5")
  tab.set_storage_full(false)
  tab.store(:local, "map", town_without(:azure).to_text())
  expect tab.is_disabled("Undo") and alerts(tab) == [unsaved]
}

// ## Against a model
// These tabs have no GPU, so they're quick, and their worlds stay as they were when they opened.

const untouched = Kept { plan: town.first_plan(), limit: 3 }

// A tab, with all that it should have. `known` is what was kept when it last looked.
type Visit {
  keys: Keyboard,
  own: Kept = untouched,
  known: Kept = untouched,
  history: List<Plan> = [],
  is_saved: Bool = true,
  is_wiped: Bool = false,
  is_replaced: Bool = false,
  gesture: Gesture? = none,
}

fn Visit.open() -> Visit { Visit { keys: Keyboard { tab: open_tab("/") } } }

fn Visit.tab(self) -> BrowserTab { @keys.tab }

type Browser { visits: List<Visit>, kept: Kept? = none, is_full: Bool = false }

type Action =
  | make(Gesture)
  | begin(Gesture)
  | let_go
  | undo
  | start_over
  | set_limit(HoldLimit)
  | reload
  | fill_or_free_storage
  | wipe

// The plan after a gesture that's made with the keyboard, which aims to the nearest span.
fn after(plan: Plan, gesture: Gesture) -> Plan {
  (from, to) = (gesture.from.map(round), gesture.to.map(round))
  var changed = copy plan
  _ = match aim.handle_at(plan, from) {
    some(:stop(index)) if gesture.tool == :hand =>
      changed.move_stop(index, plan.network.nearest_on(plan.stops[index].place.line, to).post)
    else => tools.apply(edit changed, gesture.tool, [from, to])
  } catch _ {
    return plan
  }

  changed
}

// The map takes back a drag when it loses the focus, so this ends any that was begun before.
fn Visit.press(edit self, button: Str) {
  @tab().press_in(button, "enter")
  @gesture = none
}

fn Visit.begin(edit self, gesture: Gesture) {
  @keys.begin(gesture)
  @gesture = gesture
}

// Each of these returns whether there's a change to keep.
fn Visit.change_to(edit self, plan: Plan) -> Bool {
  if plan == @own.plan { return false }
  @history.push(replace(edit @own.plan, plan))
  @is_replaced = false
  true
}

fn Visit.let_go(edit self) -> Bool {
  gesture = @gesture.take() else return false
  @keys.let_go()
  @change_to(after(@own.plan, gesture))
}

// The ledger of a world that's just begun depends on nearly all of its map, and on its limit.
fn Visit.reload(edit self, kept: Kept) {
  @tab().reload()
  self = Visit { keys: Keyboard { tab: @tab() }, own: kept, known: kept }
  ledger = World(kept.plan, kept.limit).railway.ledger
  (recovered, used) = (ledger.recovered, ledger.used)
  expect figures(@tab())
    == Figures { recovered, used, stored: ledger.stored(), heat: ledger.heat() }
}

fn Browser.act(edit self, who: Size, action: Action) {
  edit visit = @visits[who]
  match action {
    :make(gesture) => {
      visit.begin(gesture)
      if not visit.let_go() { return }
    }
    :begin(gesture) => return visit.begin(gesture)
    :let_go => if not visit.let_go() { return }
    :undo => {
      visit.own.plan = visit.history.pop() else return
      visit.press("Undo")
      visit.is_replaced = false
    }
    :start_over => {
      if visit.own.plan.is_same_map_as(town.first_plan()) { return }
      visit.press("Start over")
      _ = visit.change_to(town.first_plan())
    }
    :set_limit(limit) => {
      if limit == visit.own.limit { return }
      visit.tab().focus("Hold limit")
      visit.tab().type("Hold limit", "{limit}")
      (visit.own.limit, visit.gesture) = (limit, none)
    }
    :reload => return visit.reload(@kept else untouched)
    :fill_or_free_storage => {
      @is_full = not @is_full
      for each_visit in @visits { each_visit.tab().set_storage_full(@is_full) }
      return
    }
    :wipe => {
      if @kept.take() is none { return }
      for edit each_visit in @visits {
        each_visit.tab().store(:local, "map", none)
        (each_visit.is_saved, each_visit.is_wiped) = (false, true)
      }

      return
    }
  }

  @keep(who)
}

fn Browser.keep(edit self, who: Size) {
  @visits[who].is_saved = not @is_full
  if @is_full { return }
  now = copy @visits[who].own
  (@visits[who].known, @visits[who].is_wiped) = (now, false)
  if replace(edit @kept, now) != now { @visits[1 - who].hear_of(now) }
}

fn Visit.hear_of(edit self, now: Kept) {
  if now.plan != @known.plan {
    was_kept = not @is_wiped and @own.plan.is_same_map_as(@known.plan)
    if not @is_replaced {
      @is_replaced = not was_kept and not @own.plan.is_same_map_as(now.plan)
      @history = if @is_replaced { [@own.plan] } else { [] }
    }

    (@own.plan, @gesture) = (now.plan, none)
  }

  if now.limit != @known.limit { @own.limit = now.limit }
  (@known, @is_wiped, @is_saved) = (now, false, @own == now)
}

fn Visit.expect_shown(self) {
  expect @tab().is_disabled("Undo") == @history.is_empty()
  expect @tab().value("Hold limit") == "{@own.limit}"
  said = alerts(@tab()).join(" ")
  expect said
    == [(@is_replaced, replaced), (not @is_saved, unsaved)]
      .filter(it => it.0)
      .map(it => it.1)
      .join(" ")
  if @gesture is none {
    expect @tab().is_disabled("Start over") == @own.plan.is_same_map_as(town.first_plan())
  }
}

test "whatever two tabs do in turn, a reload begins afresh on the map that was last kept" (
  turns: [(Bool, Action); 8],
) {
  set_time_limit(240s)
  var browser = Browser { visits: List.filled_by(2, _ => Visit.open()) }
  for (is_second, action) in turns {
    browser.act(if is_second { 1 } else { 0 }, action)
    expect kept_in(browser.visits[0].tab()) == browser.kept
    for visit in browser.visits { visit.expect_shown() }
  }

  browser.act(0, :reload)
}

// The model only drives the other tab here, and has no say in what's right. Without the fake, a
// test with parameters may give both tabs the same random bytes, as no browser would.
test "whatever another tab does, an unsaved map is still there, or the page offers it by one Undo" (
  mishap: Mishap,
  actions: [Action; 4],
) with Random = FakeRandom() {
  set_time_limit(240s)
  var first = Visit.open()
  first.tab().set_storage_full(mishap == :storage_full)
  first.begin(:add_stop)
  _ = first.let_go()
  first.tab().set_storage_full(false)
  if mishap != :storage_full {
    first.tab().store(:local, "map", none, is_heard: mishap == :wiped)
  }

  var browser = Browser { visits: [first, Visit.open()] }
  for action in actions {
    // If the other tab made the very same map, it would be saved after all.
    if action is not :make(:add_stop) | :begin(:add_stop) { browser.act(1, action) }
  }

  tab = browser.visits[0].tab()
  tab.set_storage_full(false)
  if alerts(tab).any(alert => alert.contains(replaced)) { tab.press_in("Undo", "enter") }
  tab.type("Hold limit", if tab.value("Hold limit") == "0" { "1" } else { "0" })
  expect kept_in(tab)?.plan == after(untouched.plan, :add_stop)
}
