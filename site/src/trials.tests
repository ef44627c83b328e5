// Trials and their reports, as the page shows them.
import shading { Vec2, direction, vec2 }
import test_tabs {
  BoundingBox, BrowserTab, becomes_true, css, open_blank_tab, open_tab, role, wait,
}
import ./landmarks { Gesture, faraday_stop, joined_town, on_rose }
import ./readings {
  Figures, color_at, figures, is_trial_running, kept_in, shows, shows_white, summary,
}
import ./rules/edits { built_backward }
import ./rules/fleet { HoldLimit }
import ./rules/kept { Kept }
import ./rules/place { Line }
import ./rules/plan { Plan }
import ./rules/samples { azure, largest_plan }
import ./rules/town
import ./steps { Keyboard, draw, open_quick_town, open_town, play, use_tool }
import ./world { World }

with test_tabs

const run_button = "Run a trial"
const cancelled = "Trial cancelled."
const changed = "Trial cancelled, since the map or limit changed."

// A tab with no GPU is quick, and a trial with no holds is too.
fn open_map(plan: Plan, limit: HoldLimit = 0) -> BrowserTab {
  tab = open_blank_tab()
  tab.store(:local, "map", Kept { plan, limit }.to_text())
  tab.visit("/")
  tab
}

fn finish_trial(tab: BrowserTab) {
  expect is_trial_running(tab)
  expect becomes_true(5s, () => not is_trial_running(tab))
}

fn run_trial(tab: BrowserTab) {
  tab.press_in(run_button, "enter")
  finish_trial(tab)
}

fn status(tab: BrowserTab) -> Text { tab.texts(css(".trial [role=status]")).join("") }
fn share(tab: BrowserTab) -> Text { tab.texts(css(".share")).join("") }
fn differences(tab: BrowserTab) -> List<Text> { tab.texts(css(".difference")) }
fn rows(tab: BrowserTab) -> List<Text> { tab.texts(css(".trial tbody tr")) }
fn is_out_of_date(tab: BrowserTab) -> Bool { tab.is_visible("Out of date") }
fn totals(tab: BrowserTab) -> List<Text> { tab.texts(css(".totals dd")) }

// ## Running

test "a trial of the town shows its progress, and then its figures" {
  set_time_limit(240s)
  tab = open_tab("/")
  expect not is_trial_running(tab) and share(tab) == ""
  tab.click(run_button)
  wait(505ms)
  expect tab.is_disabled(run_button) and tab.is_enabled("Cancel") and share(tab) == ""
  expect tab.attribute(css("progress"), "value") == "49"
  finish_trial(tab)

  expect tab.is_enabled(run_button) and status(tab) == "" and share(tab) == "57.9% saved"
  expect tab.texts(css(".totals dt, .totals dd")) == [
    "Limit on holds",
    "3 s",
    "Recovered",
    "8757.12 kWh",
    "Used by trains",
    "5070.56 kWh",
    "Left in flywheels",
    "0.00 kWh",
    "Scorched",
    "2918.70 kWh",
    "Lost in rails and bearings",
    "767.86 kWh",
    "Bought from the mains",
    "5859.74 kWh",
    "Holds",
    "332",
    "Time held",
    "605 s",
  ]
  expect rows(tab)[..2] == ["Dynamo 266.51 20 48", "Joule Park 261.34 27 70"]
  expect rows(tab)[19..] == ["Faraday 19.27 26 72"] and not is_out_of_date(tab)
  expect differences(tab).is_empty()
}

test "Cancel ends a trial and leaves the last report, and another can start at once" {
  set_time_limit(240s)
  tab = open_map(town.first_plan())
  run_trial(tab)
  first = totals(tab)
  tab.type("Hold limit", "1")
  tab.click(run_button)
  wait(100ms)
  tab.click("Cancel")
  wait(5s)
  expect status(tab) == cancelled and totals(tab) == first and not is_trial_running(tab)

  tab.click(run_button)
  expect status(tab) == "" and tab.attribute(css("progress"), "value") == "0"
  finish_trial(tab)
  expect totals(tab)[0].starts_with("1 s")
}

test "any finished change cancels a trial, in this tab or another" {
  set_time_limit(240s)
  (tab, other) = (open_map(town.first_plan()), open_tab("/"))
  editor = if each(true, false) { tab } else { other }
  var keys = Keyboard { tab: editor }
  for gesture in Gesture.all {
    expect_cancels(tab, () => keys.make(gesture))
    expect_cancels(tab, () => editor.click("Undo"))
  }

  keys.make(:throw_switch)
  expect_cancels(tab, () => editor.click("Start over"))
  expect_cancels(tab, () => editor.type("Hold limit", "1"))
}

fn expect_cancels(tab: BrowserTab, change: fn()) {
  tab.click(run_button)
  wait(25ms)
  expect is_trial_running(tab)
  change()
  expect not is_trial_running(tab) and status(tab) == changed
  wait(2s)
  expect share(tab) == ""
}

test "a refused edit, or a drag that's in progress or taken back, makes no difference to a trial" {
  set_time_limit(240s)
  tab = open_map(town.first_plan())
  run_trial(tab)
  undisturbed = totals(tab)

  // The next trial starts while a stop is on the move.
  tab.reload()
  var keys = Keyboard { tab }
  keys.begin(:shift_stop)
  tab.fire_event(run_button, "click")
  for gesture in Gesture.all {
    keys.begin(gesture)
    wait(20ms)
    tab.press("escape")
  }

  keys.choose("Line")
  keys.begin_drag([copy keys.cursor])
  keys.let_go()
  expect tab.is_visible("That's too short or too long for a line.")
  finish_trial(tab)
  expect totals(tab) == undisturbed and status(tab) == ""
}

test "trials leave play's first ten minutes, its Undo and what's kept just as they'd have been" {
  set_time_limit(900s)
  tab = open_quick_town()
  for _ in 0..2 {
    run_trial(tab)
    expect share(tab).starts_with("57.9%")
    tab.click(run_button)
    wait(300ms)
    tab.click("Cancel")
  }

  wait(585s)
  expect figures(tab).recovered < 875712
  while figures(tab).recovered < 875712 { wait(50ms) }
  expect figures(tab) == Figures { recovered: 875712, used: 507056, stored: 0, heat: 368656 }
  expect tab.is_disabled("Undo") and tab.stored_keys(:local).is_empty()
}

test "on the largest map, play and the tools go on during a trial, until another tab erases a line" {
  set_time_limit(900s)
  var plan = largest_plan()
  tab = open_town()
  tab.set_gpu_drawing(false)
  tab.store(:local, "map", Kept { plan, limit: 8 }.to_text())
  tab.reload()
  wait(50ms)

  // The page is a frame or two into its 61st beat.
  var twin = World(plan, 8), keys = Keyboard { tab }
  tab.click(run_button)
  wait(110ms)
  twin.pass(0.1)
  expect figures(tab).recovered == twin.railway.ledger.recovered

  keys.choose("Flywheel")
  keys.begin_drag([copy keys.cursor])
  keys.let_go()
  expect tab.is_visible("All three flywheels are in use. Move one, or erase it.")
  at_first = tab.bounding_boxes(css(".name"))
  keys.choose("Shift")
  keys.begin_drag([vec2(2, 0), vec2(7, 0)])
  expect tab.bounding_boxes(css(".name")) != at_first
  tab.press("escape")
  expect is_trial_running(tab)

  for line in Line.all {
    expect line == :rose or tab.is_enabled(run_button)
    plan.remove_line(line)
    tab.store(:local, "map", Kept { plan, limit: 8 }.to_text())
    expect not is_trial_running(tab) and status(tab) == changed
  }

  wait(2s)
  expect tab.is_disabled(run_button) and share(tab) == ""
}

// ## The report

test "the largest map has a row for each of its 72 stops" {
  set_time_limit(240s)
  tab = open_map(largest_plan())
  run_trial(tab)
  expect rows(tab).size == 72
}

test "a report can be hidden and shown again, and a new one is shown" {
  set_time_limit(240s)
  tab = open_map(town.first_plan())
  run_trial(tab)
  shown = (share(tab), totals(tab), rows(tab))
  tab.click("Hide report")
  expect share(tab) == "" and totals(tab).is_empty() and rows(tab).is_empty()
  tab.click("Show report")
  expect (share(tab), totals(tab), rows(tab)) == shown

  tab.click("Hide report")
  run_trial(tab)
  expect rows(tab).size == 20
}

test "a report is out of date just while the finished map or the limit isn't its own" {
  set_time_limit(240s)
  (tab, other) = (open_map(town.first_plan()), open_tab("/"))
  run_trial(tab)
  editor = if each(true, false) { tab } else { other }
  var keys = Keyboard { tab: editor }
  for gesture in Gesture.all {
    keys.begin(gesture)
    expect not is_out_of_date(tab)
    keys.let_go()
    expect is_out_of_date(tab)
    editor.type("Hold limit", "1")
    editor.click("Undo")
    expect is_out_of_date(tab)
    editor.type("Hold limit", "0")
    expect not is_out_of_date(tab)
  }

  tab.store(:local, "map", Kept { plan: built_backward(town.first_plan()), limit: 0 }.to_text())
  expect not is_out_of_date(tab) and rows(tab).size == 20

  // It's this tab's alone, and only until a reload.
  expect share(other) == ""
  tab.reload()
  expect share(tab) == ""
}

// ## Comparing

const use_button = "Use as baseline"
const back_button = "Back to baseline"

fn row_of(tab: BrowserTab, name: Str) -> Text {
  rows(tab).first_where(row => row.starts_with(name)) else panic("each stop has a row")
}

test "each report is compared with the first, and Back to baseline brings back its map and limit" {
  set_time_limit(480s)
  tab = open_tab("/")
  var keys = Keyboard { tab }
  run_trial(tab)
  expect tab.is_disabled(use_button) and tab.is_disabled(back_button)
  first = totals(tab)

  keys.make(:throw_switch)
  run_trial(tab)
  expect share(tab) == "60.3% saved +2.4" and not is_out_of_date(tab)
  expect [0, 1, 4, 6, 7, 8].map(index => totals(tab)[index]) == [
    "3 s ±0",
    "8875.84 kWh +118.72",
    "2685.85 kWh −232.85",
    "5733.04 kWh −126.70",
    "286 −46",
    "439 s −166",
  ]
  expect rows(tab)[0] == "Coil Lane 234.64 ±0.00 9 ±0 10 ±0"
  expect row_of(tab, "Joule Park").starts_with("Joule Park 122.40 −138.94 ")

  tab.type("Hold limit", "0")
  run_trial(tab)
  expect share(tab) == "40.7% saved −17.2"
  expect [0, 3, 7, 8].map(index => totals(tab)[index])
    == ["0 s −3", "6.98 kWh +6.98", "0 −332", "0 s −605"]
  expect rows(tab)[0] == "Old Mill 404.80 +212.65 0 −6 0 −10"

  ledger = figures(tab)
  tab.click(back_button)
  expect kept_in(tab) == Kept { plan: town.first_plan(), limit: 3 }
    and tab.value("Hold limit") == "3"
  expect figures(tab) == ledger and tab.is_disabled(back_button) and is_out_of_date(tab)
  run_trial(tab)
  expect totals(tab).map(text => copy text.cut_text(" ±").0) == first
  expect differences(tab).size == 1 + 9 + 20 * 3
  expect differences(tab).all(text => text is "±0" | "±0.0" | "±0.00")

  tab.click("Undo")
  tab.reload()
  expect kept_in(tab) == Kept { plan: joined_town(), limit: 3 } and tab.value("Hold limit") == "3"
  expect share(tab) == ""
}

test "Use as baseline replaces the baseline with the latest report, even one that's out of date" {
  set_time_limit(240s)
  tab = open_map(town.first_plan())
  var keys = Keyboard { tab }
  run_trial(tab)
  keys.make(:throw_switch)
  joined = kept_in(tab)
  run_trial(tab)
  tab.click("Undo")
  expect tab.is_disabled(back_button) and not differences(tab).is_empty()

  tab.click(use_button)
  expect share(tab) == "40.7% saved" and differences(tab).is_empty() and tab.is_disabled(use_button)
  tab.click(back_button)
  expect kept_in(tab) == joined and not is_out_of_date(tab)
  run_trial(tab)
  expect share(tab) == "40.7% saved ±0.0"
}

test "rows are matched by line and name, and not by place" {
  set_time_limit(240s)
  var plan = town.first_plan()
  tab = open_map(plan)
  run_trial(tab)

  // Faraday's name goes to a stop on another line, and Copper Row slides to another post.
  plan.remove_stop(0)
  plan.add_stop(azure(plan.stop_posts(:azure)[0] + 6))
  plan.move_stop(0, plan.stops[0].place.post + 1)
  tab.store(:local, "map", Kept { plan, limit: 0 }.to_text())
  run_trial(tab)
  expect rows(tab).filter(row => row.contains(" new ")) == [row_of(tab, "Faraday")]
  expect differences(tab).size == 1 + 9 + 19 * 3
}

test "Back to baseline makes no step for a limit alone, and is an edit like any other" {
  set_time_limit(240s)
  (tab, other) = (open_map(town.first_plan()), open_tab("/"))
  at_first = Kept { plan: town.first_plan(), limit: 0 }
  run_trial(tab)
  tab.store(:local, "map", Kept { plan: built_backward(at_first.plan), limit: 0 }.to_text())
  expect tab.is_disabled(back_button)
  tab.type("Hold limit", "2")
  tab.click(back_button)
  expect tab.is_disabled("Undo")
    and tab.is_disabled(back_button)
    and other.value("Hold limit") == "0"

  // It cancels a trial, takes back a drag, and is one step that leaves the limit alone.
  var keys = Keyboard { tab }
  keys.make(:erase_line)
  erased = kept_in(tab)
  tab.type("Hold limit", "2")
  tab.click(run_button)
  keys.begin(:shift_stop)
  tab.fire_event(back_button, "click")
  tab.press("escape")
  expect status(tab) == changed and kept_in(tab) == at_first and other.is_disabled("Start over")
  tab.click("Undo")
  expect kept_in(tab) == erased
}

// ## Resetting the figures

test "a reset during a trial changes no report, keeps nothing, and is only this tab's" {
  set_time_limit(900s)
  other = open_tab("/")
  (others_figures, tab) = (figures(other), open_quick_town())
  play(tab, 293s, "4:59")
  wait(500ms)
  tab.click(run_button)
  expect becomes_true(1s, () => summary(tab).ends_with(" in 5:00"))
  tab.click("Reset figures")
  finish_trial(tab)
  expect share(tab) == "57.9% saved" and totals(tab)[1] == "8757.12 kWh" and not is_out_of_date(tab)
  expect tab.is_disabled("Undo") and tab.stored_keys(:local).is_empty()
  expect others_figures.recovered > 0 and figures(other) == others_figures

  tab.click("Hide report")
  play(tab, 299s, "5:00")
  expect figures(tab) == Figures { recovered: 438232, used: 255460, stored: 0, heat: 182772 }
  expect summary(tab) == "58.2% saved in 5:00"
}

test "a reset before a trial changes no report, and no change resets the figures or undoes that" {
  set_time_limit(240s)
  tab = open_quick_town()
  tab.type("Hold limit", "0")
  run_trial(tab)
  tab.click("Reset figures")
  expect not is_out_of_date(tab)
  run_trial(tab)
  expect differences(tab).size == 1 + 9 + 20 * 3
  expect differences(tab).all(text => text is "±0" | "±0.0" | "±0.00")

  var keys = Keyboard { tab }
  counted = (figures(tab), summary(tab))
  expect counted.0.recovered > 0
  for index, button in ["Undo", "Start over", back_button] {
    keys.make(:throw_switch)
    tab.type("Hold limit", "{index + 1}")
    tab.click(button)
    expect (figures(tab), summary(tab)) == counted
  }
}

// ## Layout

test "at 1280 by 720 the button, the share and its difference need no scrolling, even with messages" {
  set_time_limit(240s)
  tab = open_map(town.first_plan())
  tab.resize(1280, 720)
  for _ in 0..2 { run_trial(tab) }
  tab.set_storage_full(true)
  tab.click(run_button)
  tab.type("Hold limit", "1")
  expect status(tab) == changed and tab.count(css("aside [role=alert]")) == 1

  // The figures' line is at its longest just after a reset, and that moves nothing.
  button = tab.bounding_box(run_button)
  tab.click("Reset figures")
  expect tab.bounding_box(run_button) == button and tab.bounding_box(css("h1")).y > 0.0
  for target in [
    copy run_button,
    css(".share strong"),
    css(".share .difference"),
    css(".trial .warning"),
  ] {
    box = tab.bounding_box(target)
    expect box.y + box.height <= 720.0 and box.x + box.width <= 1280.0
  }
}

test "a report fits a phone either way up, and neither covers the map nor moves it" {
  set_time_limit(240s)
  tab = open_map(town.first_plan())
  windows = [(390, 800), (800, 390), (320, 480), (1280, 720)]
  var maps = List<BoundingBox>()
  for (width, height) in windows {
    tab.resize(width, height)
    maps.push(tab.bounding_box(css("canvas")))
  }

  run_trial(tab)
  tab.type("Hold limit", "1")
  run_trial(tab)
  for index, window in windows {
    tab.resize(window.0, window.1)
    (map, panel) = (tab.bounding_box(css("canvas")), tab.bounding_box(css("aside")))
    expect map == maps[index] and not map.overlaps(panel)
    expect not tab.overflows_horizontally(css("html, aside"))
    for cell in tab.bounding_boxes(css(".meter > *, .trial :is(button, dd, td)")) {
      expect cell.x >= panel.x and cell.x + cell.width <= panel.x + panel.width
    }
  }
}

// ## On the map

// Whether a disc's rim is at this many spans from a stop, in most directions.
fn shows_rim(tab: BrowserTab, name: Str, spans: F32) -> Bool {
  around(name, spans)
      .count(point => shows(tab, point, (r, g, b) => r > 150 and r > g + 50 and g > b))
    >= 5
}

fn shows_ring(tab: BrowserTab, name: Str) -> Bool {
  around(name, 3.15).all(point => shows_white(tab, point))
}

fn point_of(name: Str) -> Vec2 {
  plan = town.first_plan()
  plan.point_of(
    (plan.stops.first_where(stop => stop.name == name) else panic("the town has it")).place
  )
}

fn around(name: Str, spans: F32) -> List<Vec2> {
  List.filled_by(6, turn => point_of(name) + direction(F32(turn) + 0.5) * spans)
}

fn open_tried_town() -> BrowserTab {
  tab = open_quick_town()
  run_trial(tab)
  tab.set_frame_rate(60)
  wait(100ms)
  draw(tab)
  tab
}

// At 10 kWh to a square span, 266.51 kWh has a radius of 2.91 spans, 48.23 of 1.24 and 404.80 of
// 3.59. A rim is just inside that.
test "discs have one scale, take no clicks, and show only while their report is current and shown" {
  set_time_limit(480s)
  tab = open_tried_town()
  expect shows_rim(tab, "Dynamo", 2.83) and not shows_rim(tab, "Dynamo", 3.1)
  expect shows_rim(tab, "Lamplight", 1.16) and not shows_rim(tab, "Lamplight", 2.83)
  for (button, has_discs) in [("Hide report", false), ("Show report", true)] {
    tab.click(button)
    draw(tab)
    expect shows_rim(tab, "Dynamo", 2.83) == has_discs
  }

  // This is inside Dynamo's disc, and within reach of the switch.
  use_tool(tab, "Shift", [vec2(3.5, -2)])
  expect is_out_of_date(tab) and not shows_rim(tab, "Dynamo", 2.83)
  tab.click("Undo")
  draw(tab)
  expect shows_rim(tab, "Dynamo", 2.83)

  tab.set_gpu_drawing(false)
  tab.type("Hold limit", "0")
  run_trial(tab)
  draw(tab)
  expect shows_rim(tab, "Old Mill", 3.51)
}

test "a train looks the same on a disc as off it" {
  set_time_limit(240s)
  tab = open_tried_town()
  var twin = World(town.first_plan(), 3)
  while twin.railway.ledger.recovered < figures(tab).recovered { twin.pass(0.1) }

  // Sparks and embers move between the two pictures, so this train is clear of them.
  plan = twin.railway.plan
  glows = twin.scorches.values().filter(mark => mark.ember > 0.05).map(mark => mark.at)
    + twin.sparks.flat_map(spark => spark.route).map(place => plan.point_of(place))
  beats = twin.railway.fleet.trains.map(train => twin.railway.beat_of(train))
  beat = beats.first_where(
    beat => beat.motion is :standing(left)
      and 1 < left < 34
      and glows.all(glow => (glow - plan.point_of(beat.place)).length() > 5)
  ) else panic("one is standing")
  car = plan.network.track(beat.place.line).beside(beat.along, F32(beat.direction) * 2.1)
  on_disc = color_at(tab, car)
  tab.click("Hide report")
  draw(tab)
  expect max(on_disc.r, on_disc.g) > 190 and color_at(tab, car) == on_disc
}

test "choosing a row picks out its stop, by pointer or keyboard, even once the stop has moved" {
  set_time_limit(480s)
  tab = open_tried_town()
  expect not shows_ring(tab, "Dynamo")
  row = css("tbody tr", showing: "Dynamo")
  tab.hover(row)
  tab.click(row)
  draw(tab)
  expect shows_ring(tab, "Dynamo") and tab.texts(css("[aria-current=true]")) == ["Dynamo"]

  for key in ["tab", "enter"] { tab.press(key) }
  draw(tab)
  expect shows_ring(tab, "Joule Park") and not shows_ring(tab, "Dynamo")
  tab.press("space")
  draw(tab)
  expect not shows_ring(tab, "Joule Park")

  tab.click(role(:button, "Faraday"))
  use_tool(tab, "Shift", [faraday_stop, faraday_stop + vec2(3, 0)])
  expect shows_white(tab, faraday_stop + vec2(3, -3.15))
  tab.click("Undo")
  draw(tab)
  expect shows_ring(tab, "Faraday")
  tab.click("Hide report")
  draw(tab)
  expect not shows_ring(tab, "Faraday")

  // A row whose stop has gone picks out nothing.
  tab.click("Show report")
  use_tool(tab, "Erase", [on_rose])
  expect not shows_ring(tab, "Faraday") and rows(tab).size == 20
}

fn wait_for_train(tab: BrowserTab, point: Vec2) {
  var twin = World(town.first_plan(), 3), beats = 0
  while twin.railway.ledger.recovered < figures(tab).recovered { twin.pass(0.1) }
  while twin.railway.fleet.trains.all(
    train => (twin.railway.plan.point_of(twin.railway.beat_of(train).place) - point).length() > 0.5
  ) {
    twin.pass(0.1)
    beats += 1
    expect beats < 600
  }

  tab.set_gpu_drawing(false)
  tab.set_frame_rate(10)
  wait(100ms * beats)
  tab.set_frame_rate(60)
  wait(100ms)
  draw(tab)
}

test "the whole of a switch shows over the ring, and so does a train" {
  set_time_limit(240s)
  tab = open_tried_town()
  tab.click(role(:button, "Dynamo"))
  draw(tab)
  expect shows_ring(tab, "Dynamo")

  // An open switch has a red rim, and is dark on each side of its blade.
  switch = town.first_plan().network.track(:rose).point_at(41.5)
  for turn in 0..12 {
    expect shows(tab, switch + direction(F32(turn) * 0.52) * 0.79, (r, g, _) => r > g + 60)
  }

  expect shows(tab, switch + vec2(0.5, 0), (r, _, _) => r < 100)

  // The ring crosses the track here, on the side that has no switch.
  crossing = point_of("Dynamo") + vec2(3.15, 0)
  across = List.filled_by(15, step => crossing + vec2(0, F32(step - 7) * 0.1))
  expect across.all(point => shows(tab, point, (_, g, _) => g > 220))
  wait_for_train(tab, crossing)
  expect across.any(point => shows(tab, point, (_, g, _) => g < 180))
}
