// What outlasts a reload, and what one tab sees of another.
import shading { Vec2, round, vec2 }
import test_tabs { BrowserTab, css, open_tab, role, wait }
import ./rules/fleet { HoldLimit }
import ./rules/kept { Kept }
import ./rules/plan { Plan }
import ./rules/town
import ./steps {
  Figures, Gesture, click_at, use_tool, figures, steer, beside_lime, by_faraday,
  drag_without_letting_go, draw, faraday_stop, on_lime, open_town, shows, shows_flywheel,
}
import ./tools
import ./world { World }

with test_tabs

const red_switch = vec2(2.3, -2)
const copper_row = vec2(-19, -13)
const watt_wharf = vec2(-17.6, -5.8)

fn shows_closed(tab: BrowserTab, point: Vec2) -> Bool { shows(tab, point, (r, g, _) => g > r + 60) }

// Closes a switch, shifts Dynamo, draws a line, lays a cable, moves the flywheel and ends all
// holds.
fn build(tab: BrowserTab) {
  changes: List<(Text, List<Vec2>)> = [
    ("Shift", [red_switch]),
    ("Shift", [vec2(6, -2), vec2(9, -2)]),
    ("Line", [vec2(-14, 22), vec2(10, 22)]),
    ("Cable", [copper_row, watt_wharf]),
    ("Shift", [by_faraday, on_lime]),
  ]
  tab.set_gpu_drawing(false)
  for (tool, path) in changes {
    tab.click(tool)
    drag_without_letting_go(tab, path)
    tab.pointer_up()
  }

  tab.type("Hold limit", "0")
}

fn expect_built(tab: BrowserTab) {
  draw(tab)
  expect tab.count(css(".name")) == 22
  expect shows_closed(tab, red_switch) and shows_closed(tab, copper_row.mix(watt_wharf, 0.5))
  expect shows_flywheel(tab, beside_lime) and not shows_flywheel(tab, by_faraday)
  tab.set_gpu_drawing(false)
}

test "a reload keeps each finished change and the limit, but not a drag in progress" {
  set_time_limit(240s)
  tab = open_town()
  dynamo = tab.bounding_box(css(".name", text: "Dynamo"))
  build(tab)
  (names, boxes) = (tab.texts(css(".name")), tab.bounding_boxes(css(".name")))
  expect not boxes.has(dynamo)
  drag_without_letting_go(tab, [faraday_stop, vec2(-29, -16)])
  expect tab.bounding_boxes(css(".name")) != boxes

  tab.reload()
  always(() => tab.count(css(".hold")) == 0, () => wait(100ms))
  expect_built(tab)
  expect tab.texts(css(".name")) == names and tab.bounding_boxes(css(".name")) == boxes
  expect tab.is_disabled("Undo") and tab.value("Hold limit") == "0"
}

test "a limit that's set during a drag is kept without the drag" {
  set_time_limit(120s)
  tab = open_town()
  tab.set_gpu_drawing(false)
  at_first = tab.bounding_boxes(css(".name"))
  drag_without_letting_go(tab, [faraday_stop, vec2(-29, -16)])
  tab.press_in("Hold limit", "right")
  expect tab.bounding_boxes(css(".name")) != at_first
  tab.reload()
  wait(50ms)
  expect tab.bounding_boxes(css(".name")) == at_first and tab.value("Hold limit") == "4"
}

test "a map with every line erased is kept too" {
  set_time_limit(120s)
  tab = open_town()
  for point in [vec2(-24, -16), vec2(22, -18), on_lime] { use_tool(tab, "Erase", [point]) }
  tab.reload()
  draw(tab)
  expect tab.count(css(".name")) == 0 and figures(tab).recovered == 0 and alerts(tab).is_empty()
}

// ## Starting over

fn expect_ledger_adds_up(tab: BrowserTab) {
  Figures { recovered, used, stored, heat } = figures(tab)
  expect recovered > 0 and recovered == used + stored + heat
}

test "Start over brings back the town as one step of Undo, with the same limit and ledger" {
  set_time_limit(240s)
  tab = open_town()
  at_first = tab.bounding_boxes(css(".name"))
  expect tab.is_disabled("Start over")
  build(tab)
  tab.reload()
  wait(1s)
  (built, before) = (tab.bounding_boxes(css(".name")), figures(tab))

  tab.click("Start over")
  expect figures(tab) == Figures { ..before, stored: 0, heat: before.heat + before.stored }
  expect_ledger_adds_up(tab)
  expect tab.is_disabled("Start over") and tab.value("Hold limit") == "0"
  draw(tab)
  expect tab.bounding_boxes(css(".name")) == at_first
  expect shows_flywheel(tab, by_faraday) and not shows_closed(tab, red_switch)

  tab.set_gpu_drawing(false)
  tab.click("Undo")
  expect tab.is_disabled("Undo")
  tab.reload()
  wait(50ms)
  expect_built(tab)
  expect tab.bounding_boxes(css(".name")) == built
}

// ## Trouble

const unreadable = "The saved map couldn't be read, so this is the town again."
const unsaved = "This map isn't saved, so a reload would lose it."

fn alerts(tab: BrowserTab) -> List<Text> { tab.texts(css("aside [role=alert]")) }

test "if what's kept is damaged, the page opens on the town with a limit of 3 s, and says so" {
  set_time_limit(240s)
  tab = open_town()
  (town_names, town_figures) = (tab.bounding_boxes(css(".name")), figures(tab))
  build(tab)
  text = tab.stored(:local, "map") else panic("it's kept")
  three_more = List.filled_by(3, post => `{"line":"rose","post":` + "{post}\},").join("")
  damaged = [
    text.first_bytes(text.size / 2),
    text.replace(`"flywheels":[`, `"flywheels":[` + three_more),
    text.replace(`"stops":[`, `"stops":[{"place":{"line":"pearl","post":5},"name":"Nowhere"},`),
  ]
  for broken in damaged {
    tab.store(:local, "map", broken, is_heard: false)
    tab.reload()
    wait(50ms)
    expect tab.bounding_boxes(css(".name")) == town_names and figures(tab) == town_figures
    expect tab.value("Hold limit") == "3" and alerts(tab) == [unreadable]
  }

  click_at(tab, red_switch)
  expect alerts(tab).is_empty()
}

test "with the storage full, play goes on, and the page says so until a save succeeds" {
  set_time_limit(120s)
  tab = open_town()
  tab.set_storage_full(true)
  use_tool(tab, "Shift", [red_switch])
  expect shows_closed(tab, red_switch) and alerts(tab) == [unsaved]
  tab.set_gpu_drawing(false)
  tab.set_storage_full(false)
  tab.set_frame_rate(2)
  wait(10s)
  expect alerts(tab) == [unsaved]

  // Saving the limit saves the map with it.
  tab.type("Hold limit", "5")
  expect alerts(tab).is_empty()
  tab.set_frame_rate(60)
  tab.reload()
  draw(tab)
  expect shows_closed(tab, red_switch)
}

// ## Against a model
// These tabs have no GPU, so they're quick, and their worlds stay as they were when they opened.

// A tab, with the map and the steps of Undo that it should have.
type Visit {
  tab: BrowserTab,
  plan: Plan,
  limit: HoldLimit = 3,
  history: List<Plan> = [],
  cursor: Vec2 = vec2(0, 0),
}

type Action = make(Gesture) | abandon(Gesture) | undo | start_over | set_limit(HoldLimit) | reload

// The plan after a gesture that's made with the keyboard, which aims to the nearest span.
fn after(plan: Plan, gesture: Gesture) -> Plan {
  (from, to) = (gesture.from.map(round), gesture.to.map(round))
  var changed = copy plan
  _ = match tools.target_at(plan, from) {
    some(:stop(index)) if gesture.tool == :hand =>
      changed.move_stop(index, town.nearest(plan, plan.stops[index].place.line, to).post)
    else => tools.apply(edit changed, gesture.tool, [from, to])
  } catch _ {
    return plan
  }

  changed
}

fn Visit.begin(edit self, gesture: Gesture) {
  @tab.press_in(gesture.tool.label, "enter")
  @tab.focus(css("canvas"))
  steer(@tab, edit @cursor, gesture.from.map(round))
  @tab.press("space")
  steer(@tab, edit @cursor, gesture.to.map(round))
}

fn Visit.finish(edit self, plan: Plan) {
  if plan == @plan { return }
  @history.push(@plan)
  @plan = plan
}

// The ledger of a world that's just begun depends on nearly all of its map.
fn Visit.reload(edit self) {
  @tab.reload()
  self = Visit { tab: @tab, plan: @plan, limit: @limit }
  ledger = World(@plan, @limit).railway.ledger
  expect figures(@tab) == Figures {
    recovered: ledger.recovered,
    used: ledger.used,
    stored: ledger.stored(),
    heat: ledger.heat(),
  }
}

fn Visit.act(edit self, action: Action) {
  match action {
    :make(gesture) => {
      @begin(gesture)
      @tab.press("space")
      @finish(after(@plan, gesture))
    }
    :abandon(gesture) => {
      @begin(gesture)
      @reload()
    }
    :undo => {
      @plan = @history.pop() else return
      @tab.press_in("Undo", "enter")
    }
    :start_over => {
      if @plan.is_same_map_as(town.first_plan()) { return }
      @tab.press_in("Start over", "enter")
      @finish(town.first_plan())
    }
    :set_limit(limit) => {
      @tab.type("Hold limit", "{limit}")
      @limit = limit
    }
    :reload => @reload()
  }
}

test "whatever is done, a reload begins afresh on the map that was last finished" (
  actions: [Action; 8],
) {
  set_time_limit(480s)
  var visit = Visit { tab: open_tab("/"), plan: town.first_plan() }
  for action in actions {
    visit.act(action)
    expect visit.tab.is_disabled("Undo") == visit.history.is_empty()
    expect visit.tab.is_disabled("Start over") == visit.plan.is_same_map_as(town.first_plan())
  }

  visit.reload()
}
