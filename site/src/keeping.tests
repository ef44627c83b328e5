// What outlasts a reload, and what one tab sees of another.
import shading { Vec2, round, vec2 }
import test_tabs { BrowserTab, css, open_tab, wait }
import ./rules/plan { Plan }
import ./rules/town
import ./steps {
  Figures, Gesture, figures, steer, beside_lime, by_faraday, drag_without_letting_go, draw,
  faraday_stop, on_lime, open_town, shows, shows_flywheel,
}
import ./tools
import ./world { World }

with test_tabs

const red_switch = vec2(2.3, -2)
const copper_row = vec2(-19, -13)
const watt_wharf = vec2(-17.6, -5.8)

fn shows_closed(tab: BrowserTab, point: Vec2) -> Bool { shows(tab, point, (r, g, _) => g > r + 60) }

// Closes a switch, shifts Dynamo, draws a line, lays a cable, moves the flywheel and ends all
// holds.
fn build(tab: BrowserTab) {
  changes: List<(Text, List<Vec2>)> = [
    ("Shift", [red_switch]),
    ("Shift", [vec2(6, -2), vec2(9, -2)]),
    ("Line", [vec2(-14, 22), vec2(10, 22)]),
    ("Cable", [copper_row, watt_wharf]),
    ("Shift", [by_faraday, on_lime]),
  ]
  tab.set_gpu_drawing(false)
  for (tool, path) in changes {
    tab.click(tool)
    drag_without_letting_go(tab, path)
    tab.pointer_up()
  }

  tab.type("Hold limit", "0")
}

fn expect_built(tab: BrowserTab) {
  draw(tab)
  expect tab.count(css(".name")) == 22
  expect shows_closed(tab, red_switch) and shows_closed(tab, copper_row.mix(watt_wharf, 0.5))
  expect shows_flywheel(tab, beside_lime) and not shows_flywheel(tab, by_faraday)
  tab.set_gpu_drawing(false)
}

test "a reload keeps each finished change and the limit, but not a drag in progress" {
  set_time_limit(240s)
  tab = open_town()
  dynamo = tab.bounding_box(css(".name", text: "Dynamo"))
  build(tab)
  (names, boxes) = (tab.texts(css(".name")), tab.bounding_boxes(css(".name")))
  expect not boxes.has(dynamo)
  drag_without_letting_go(tab, [faraday_stop, vec2(-29, -16)])
  expect tab.bounding_boxes(css(".name")) != boxes

  tab.reload()
  always(() => tab.count(css(".hold")) == 0, () => wait(100ms))
  expect_built(tab)
  expect tab.texts(css(".name")) == names and tab.bounding_boxes(css(".name")) == boxes
  expect tab.is_disabled("Undo") and tab.value("Hold limit") == "0"
}

// ## Against a model
// These tabs have no GPU, so they're quick, and their worlds stay as they were when they opened.

// A tab, with the map and the steps of Undo that it should have.
type Visit { tab: BrowserTab, plan: Plan, history: List<Plan> = [], cursor: Vec2 = vec2(0, 0) }

type Action = make(Gesture) | abandon(Gesture) | undo | reload

// The plan after a gesture that's made with the keyboard, which aims to the nearest span.
fn after(plan: Plan, gesture: Gesture) -> Plan {
  (from, to) = (gesture.from.map(round), gesture.to.map(round))
  var changed = copy plan
  _ = match tools.target_at(plan, from) {
    some(:stop(index)) if gesture.tool == :hand =>
      changed.move_stop(index, town.nearest(plan, plan.stops[index].place.line, to).post)
    else => tools.apply(edit changed, gesture.tool, [from, to])
  } catch _ {
    return plan
  }

  changed
}

fn Visit.begin(edit self, gesture: Gesture) {
  @tab.press_in(gesture.tool.label, "enter")
  @tab.focus(css("canvas"))
  steer(@tab, edit @cursor, gesture.from.map(round))
  @tab.press("space")
  steer(@tab, edit @cursor, gesture.to.map(round))
}

fn Visit.finish(edit self, plan: Plan) {
  if plan == @plan { return }
  @history.push(@plan)
  @plan = plan
}

// The ledger of a world that's just begun depends on nearly all of its map.
fn Visit.reload(edit self) {
  @tab.reload()
  self = Visit { tab: @tab, plan: @plan }
  ledger = World(@plan).railway.ledger
  expect figures(@tab) == Figures {
    recovered: ledger.recovered,
    used: ledger.used,
    stored: ledger.stored(),
    heat: ledger.heat(),
  }
}

fn Visit.act(edit self, action: Action) {
  match action {
    :make(gesture) => {
      @begin(gesture)
      @tab.press("space")
      @finish(after(@plan, gesture))
    }
    :abandon(gesture) => {
      @begin(gesture)
      @reload()
    }
    :undo => {
      @plan = @history.pop() else return
      @tab.press_in("Undo", "enter")
    }
    :reload => @reload()
  }
}

test "whatever is done, a reload begins afresh on the map that was last finished" (
  actions: [Action; 8],
) {
  set_time_limit(480s)
  var visit = Visit { tab: open_tab("/"), plan: town.first_plan() }
  for action in actions {
    visit.act(action)
    expect visit.tab.is_disabled("Undo") == visit.history.is_empty()
  }

  visit.reload()
}
