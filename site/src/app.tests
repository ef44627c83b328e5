import shading { Vec2, vec2 }
import test_tabs { BoundingBox, BrowserTab, becomes_true, css, wait }
import ./landmarks {
  Gesture, below_town, beside_lime, beside_red_switch, by_faraday, copper_row, dynamo_stop,
  faraday_stop, on_lime, park, past_dynamo, past_faraday, red_switch, watt_wharf,
}
import ./readings {
  Figures, color_at, expect_ledger_adds_up, figures, shows, shows_closed, shows_flywheel,
  shows_open, shows_white,
}
import ./rules/place { Place }
import ./rules/plan { Plan }
import ./rules/town
import ./scene/movers
import ./scene/painter
import ./steps {
  Keyboard, begin_finger_drag, begin_mouse_drag, begin_mouse_drag_in_pixels, click_at, draw,
  mouse_drag, open_town, save_and_read_map, slide_finger, use_tool, use_tool_in_pixels,
}
import ./tools
import ./world { World }

with test_tabs

test "the first screen shows each kind of thing where the world has it" {
  set_time_limit(120s)
  (tab, twin) = (open_town(), World(town.first_plan(), 3))
  plan = twin.railway.plan
  expect plan.stops.any(stop => shows_white(tab, plan.point_of(stop.place)))
  expect shows(tab, movers.flywheel_center(plan, plan.flywheels[0]), (r, _, b) => b > r + 60)
  expect shows(tab, vec2(33.3, 6.3), (r, g, _) => r > g + 50)

  // This spark is clear of both its trains. The page is two frames ahead of its twin.
  spark = twin.sparks.first_where(spark => 4 < spark.hops < F32(spark.route.size - 5))
    else panic("there are sparks")
  head = movers.spark_point(plan, spark, spark.hops + 0.5)
  expect shows(tab, head, (_, g, _) => g > 120)

  scorch = twin.scorches.values().max_by(mark => (mark.ember * 100).to_int_clamped())
    else panic("there's waste")
  around = List.filled_by(12, k => scorch.at + shading.direction(F32(k)) * 1.3)
  expect around.any(point => shows(tab, point, (r, g, b) => r > 2 * g and r > 2 * b))

  beats = twin.railway.fleet.trains.map(train => twin.railway.beat_of(train))
  beat = beats.first_where(beat => beat.place.line == :lime and beat.advance == 0)
    else panic("one is standing")
  car = plan.network.track(:lime).beside(beat.along, F32(beat.direction) * 2.3)
  expect shows(tab, car, (_, g, b) => g > 190 and g > b + 50)
}

test "the tools build a line, and what goes on it" {
  set_time_limit(480s)
  tab = open_town()
  use_tool(tab, "Line", below_town)
  use_tool(tab, "Stop", [vec2(2, 22)])
  expect tab.count(css(".name")) == 23
  use_tool(tab, "Shift", [vec2(2, 22), vec2(-2, 22)])
  expect shows_white(tab, vec2(-2, 22))
  use_tool(tab, "Switch", [vec2(3, 22)])
  expect shows_open(tab, vec2(3.5, 22))
  use_tool(tab, "Shift", [vec2(3.5, 22)])
  expect shows_closed(tab, vec2(3.5, 22))
  use_tool(tab, "Cable", [vec2(0, 22), vec2(0, 16)])
  expect shows_closed(tab, vec2(0, 19))
  use_tool(tab, "Flywheel", [vec2(6, 22)])
  expect shows_flywheel(tab, vec2(6, 24.7))
  use_tool(tab, "Erase", [vec2(-7, 22)])
  expect tab.count(css(".name")) == 20
  tab.click("Undo")
  expect tab.count(css(".name")) == 23
  use_tool(tab, "Line", [vec2(0, 0)])
  expect tab.is_visible("That's too short or too long for a line.")
}

test "the ledger on the page adds up, and a limit of nothing ends all holds" {
  set_time_limit(120s)
  tab = open_town()
  tab.set_gpu_drawing(false)
  tab.set_frame_rate(10)
  expect becomes_true(30s, () => tab.count(css(".hold")) > 0)
  tab.type("Hold limit", "0")
  expect tab.count(css(".hold")) == 0 and tab.has_text(css("label"), "for 0 s")
  expect_ledger_adds_up(tab)
}

test "a thirteenth stop is refused and changes nothing, until one of the twelve is erased" {
  set_time_limit(240s)
  plan = town.first_plan()
  posts = plan.stop_posts(:lime)
  expect posts.size == 8
  midway = List.filled_by(5, leg => plan.point_of(Place {
    line: :lime,
    post: (posts[leg] + posts[leg + 1]) / 2,
  }))

  tab = open_charged_town()
  tab.click("Stop")
  for point in midway[..4] { click_at(tab, point) }
  tab.set_frame_rate(10)
  expect becomes_true(30s, () => tab.count(css(".hold")) > 0)
  holds = tab.texts(css(".hold"))

  click_at(tab, midway[4])
  expect tab.count(css(".name")) == 24 and tab.texts(css(".hold")) == holds
  expect tab.is_visible("A line has at most twelve stops.")

  tab.click("Erase")
  click_at(tab, midway[0])
  tab.click("Stop")
  click_at(tab, midway[4])
  for stops in [24, 23, 24, 23, 22, 21] {
    expect tab.count(css(".name")) == stops
    tab.click("Undo")
  }

  expect tab.is_disabled("Undo")
}

// ## The keyboard

test "with only a keyboard, a switch can be thrown" {
  set_time_limit(120s)
  tab = open_town()
  tab.set_gpu_drawing(false)

  // The cursor begins in the middle of the town, and a step is a span.
  for key in ["tab", "right", "right", "up", "up", "enter"] { tab.press(key) }
  draw(tab)
  expect shows_closed(tab, red_switch)
}

// What use_tool does with a pointer, this does with keys. Enter both clicks and ends a drag.
fn use_keys(edit keys: Keyboard, tool: Str, path: [Vec2]) {
  keys.tab.set_gpu_drawing(false)
  keys.choose(tool)
  if path.size == 1 { keys.steer(path[0]) } else { keys.begin_drag(path) }
  keys.tab.press("enter")
  draw(keys.tab)
}

test "every tool does with keys what it does with a pointer" {
  set_time_limit(480s)
  tab = open_town()
  var keys = Keyboard { tab }
  use_keys(edit keys, "Line", below_town)
  use_keys(edit keys, "Stop", [vec2(2, 22)])
  expect tab.count(css(".name")) == 23
  use_keys(edit keys, "Shift", [vec2(2, 22), vec2(-2, 22)])
  expect shows_white(tab, vec2(-2, 22))
  use_keys(edit keys, "Switch", [vec2(3, 22)])
  expect shows_open(tab, vec2(3.5, 22))
  use_keys(edit keys, "Cable", [vec2(0, 22), vec2(0, 16)])
  expect shows_closed(tab, vec2(0, 19))
  use_keys(edit keys, "Flywheel", [vec2(6, 22)])
  expect shows_flywheel(tab, vec2(6, 24.7))
  use_keys(edit keys, "Shift", [vec2(6, 25), on_lime])
  expect shows_flywheel(tab, beside_lime)
  use_keys(edit keys, "Erase", [vec2(-7, 22)])
  expect tab.count(css(".name")) == 20
}

test "the cursor shows only for the keyboard, and Escape, Tab or a click takes back its drag" {
  set_time_limit(240s)
  tab = open_town()
  ring = vec2(0, 2)
  expect not shows(tab, ring, (r, _, _) => r > 180)
  tab.press("tab")
  draw(tab)
  expect shows(tab, ring, (r, _, _) => r > 180)

  tab.set_gpu_drawing(false)
  (dynamo, at_first) = (css(".name", text: "Dynamo"), tab.bounding_boxes(css(".name")))
  var keys = Keyboard { tab }
  keys.begin_drag([dynamo_stop, past_dynamo])
  expect not at_first.has(tab.bounding_box(dynamo))
  match each("escape", "tab", "click") {
    "click" => click_at(tab, park)
    key => tab.press(key)
  }

  expect tab.bounding_boxes(css(".name")) == at_first and tab.is_disabled("Undo")
}

// ## The view

fn resize(tab: BrowserTab, width: Int, height: Int) {
  tab.resize(width, height)
  draw(tab)
}

// Looks down from the top of the map, just left of each name, for the white stops of a fourth line.
fn new_stops_in_view(tab: BrowserTab) -> List<(F64, F64)> {
  tab.bounding_boxes(css(".name"))[20..].filter_map(name => {
    column = List.filled_by(14, step => (name.x - 13.2, 2.0 + F64(step) * 2.0))
    column.first_where(((x, y)) => {
      color = tab.color_at(css("canvas"), x, y)
      min(color.r, min(color.g, color.b)) > 220
    })
  })
}

test "a line that's drawn above the town on an upright phone is in reach when it's turned" {
  set_time_limit(120s)
  tab = open_town(width: 390, height: 800)
  use_tool_in_pixels(tab, "Line", [(60.0, 30.0), (330.0, 30.0)])
  resize(tab, 800, 390)
  stops = new_stops_in_view(tab)
  expect stops.size == 4
  use_tool_in_pixels(tab, "Erase", [((stops[0].0 + stops[1].0) / 2.0, stops[0].1)])
  expect tab.count(css(".name")) == 20
}

test "a line that Undo brings back is in view, though the phone has been turned" {
  set_time_limit(120s)
  tab = open_town(width: 390, height: 800)
  use_tool_in_pixels(tab, "Line", [(60.0, 30.0), (330.0, 30.0)])
  use_tool_in_pixels(tab, "Erase", [(195.0, 30.0)])
  resize(tab, 800, 390)
  expect tab.count(css(".name")) == 20
  tab.click("Undo")
  draw(tab)
  expect new_stops_in_view(tab).size == 4
}

test "the view keeps still during a drag, and makes room for a line once it's let go" {
  set_time_limit(120s)
  tab = open_town(width: 800, height: 390)
  tab.set_gpu_drawing(false)
  faraday = css(".name", text: "Faraday")
  at_first = tab.bounding_box(faraday)
  tab.click("Line")
  begin_mouse_drag_in_pixels(tab, [(100.0, 1.0), (400.0, 1.0)])
  wait(35ms)
  expect tab.bounding_box(faraday) == at_first
  tab.pointer_up()
  wait(35ms)
  expect tab.bounding_box(faraday).y > at_first.y + 5.0
}

test "the panel leaves room for the map, even in a window that's narrower than the panel" {
  set_time_limit(120s)
  tab = open_town(width: 260, height: 200)
  expect tab.bounding_box(css("canvas")).width > 70.0
}

// ## Moving a flywheel

// The clock moves only in a wait, so no train adds to the ledger while the figures are compared.
fn open_charged_town() -> BrowserTab {
  tab = open_town()
  tab.set_gpu_drawing(false)
  expect figures(tab).stored > 0 and tab.count(css(".hold")) == 3
  tab
}

test "Shift moves a flywheel, its charge becomes heat, and one Undo puts it back empty" {
  set_time_limit(120s)
  tab = open_charged_town()
  before = figures(tab)
  begin_mouse_drag(tab, [by_faraday, on_lime])
  expect figures(tab) == before
  tab.pointer_up()
  expect figures(tab) == Figures { ..before, stored: 0, heat: before.heat + before.stored }
  draw(tab)
  expect shows_flywheel(tab, beside_lime) and not shows_flywheel(tab, by_faraday)

  tab.click("Undo")
  expect figures(tab).stored == 0 and tab.is_disabled("Undo")
  draw(tab)
  expect shows_flywheel(tab, by_faraday) and not shows_flywheel(tab, beside_lime)
}

test "a flywheel that's let go on another's place stays where it was, and the page says why" {
  set_time_limit(120s)
  tab = open_town()
  use_tool(tab, "Flywheel", [on_lime])
  use_tool(tab, "Shift", [by_faraday, on_lime])
  expect tab.is_visible("There's no room for that there.")
  expect shows_flywheel(tab, by_faraday) and shows_flywheel(tab, beside_lime)
  tab.click("Undo")
  expect tab.is_disabled("Undo")
}

test "a flywheel that's let go on a switch stands beside it, and doesn't throw it" {
  set_time_limit(120s)
  tab = open_town()
  use_tool(tab, "Shift", [by_faraday, red_switch])
  expect shows_open(tab, red_switch)
  expect shows_flywheel(tab, beside_red_switch) and not shows_flywheel(tab, by_faraday)
}

test "a flywheel's drag shows where it would land, and the view keeps still" {
  set_time_limit(120s)
  tab = open_charged_town()
  expect tab.has_text(css(".hint"), "or a flywheel to any track")
  names = tab.bounding_boxes(css(".name"))
  outline = beside_lime + vec2(0, -1.35)
  expect not shows(tab, outline, (r, _, _) => r > 180)
  begin_mouse_drag(tab, [by_faraday, on_lime])
  draw(tab)
  expect shows(tab, outline, (r, _, _) => r > 180) and shows_flywheel(tab, by_faraday)
  expect tab.bounding_boxes(css(".name")) == names
}

fn expect_nothing_changed(tab: BrowserTab, before: Figures) {
  expect figures(tab) == before and tab.count(css(".hold")) == 3
  expect tab.is_disabled("Undo") and tab.count(css(".toast")) == 0
}

test "a flywheel that's clicked, put back, dropped in the park or interrupted changes nothing" {
  set_time_limit(120s)
  tab = open_charged_town()
  before = figures(tab)
  (own_place, along_rose) = (vec2(-26, -16), vec2(-22, -16))
  paths: List<List<Vec2>> = [
    [by_faraday],
    [by_faraday, on_lime, own_place],
    [by_faraday, along_rose, by_faraday, park],
  ]
  for path in paths {
    mouse_drag(tab, path)
    expect_nothing_changed(tab, before)
  }

  begin_finger_drag(tab, [by_faraday, on_lime])
  tab.cancel_touch()
  expect_nothing_changed(tab, before)
  draw(tab)
  expect shows_flywheel(tab, by_faraday)
}

test "a stop that's touched and never moved changes nothing, even if the touch is interrupted" {
  set_time_limit(120s)
  tab = open_charged_town()
  before = figures(tab)
  begin_finger_drag(tab, [faraday_stop])
  if each(true, false) { tab.finger_up() } else { tab.cancel_touch() }
  expect_nothing_changed(tab, before)
}

test "a second finger doesn't take over a drag" {
  set_time_limit(120s)
  tab = open_charged_town()
  begin_finger_drag(tab, [by_faraday])
  begin_finger_drag(tab, [park], finger: 2)
  slide_finger(tab, [red_switch])
  slide_finger(tab, [park + vec2(0, 1)], finger: 2)
  tab.finger_up(finger: 2)
  expect tab.is_disabled("Undo")
  tab.finger_up()
  draw(tab)
  expect shows_flywheel(tab, beside_red_switch) and shows_open(tab, red_switch)
}

test "choosing Erase while a flywheel is being dragged doesn't erase the line that it lands on" {
  set_time_limit(120s)
  tab = open_charged_town()
  begin_mouse_drag(tab, [by_faraday, on_lime])
  tab.press_in("Erase", "enter")
  tab.pointer_up()
  expect tab.count(css(".name")) == 20
}

// What a drag leaves, if a second finger comes and goes after this many of its points.
fn after_drag(
  tool: Str,
  path: [Vec2],
  stray_after: Int?,
) -> (List<BoundingBox>, Figures, Bool, Plan) {
  tab = open_charged_town()
  tab.click(tool)
  points = stray_after else path.size
  begin_finger_drag(tab, path[..points])
  if stray_after is not none {
    begin_finger_drag(tab, [vec2(32, 22), vec2(22, 24)], finger: 2)
    tab.finger_up(finger: 2)
  }

  slide_finger(tab, path[points..])
  tab.finger_up()
  left = (
    tab.bounding_boxes(css(".name")),
    figures(tab),
    tab.is_disabled("Undo"),
    save_and_read_map(tab),
  )

  // The next tab has to open on the town.
  tab.store(:local, "map", none, is_heard: false)
  tab.close()
  left
}

test "a drag of any kind ends the same, whenever another finger touches the map" {
  set_time_limit(480s)
  drags: List<(Text, List<Vec2>)> = [
    ("Shift", [by_faraday, on_lime]),
    ("Shift", [faraday_stop, past_faraday]),
    ("Line", below_town),
  ]
  for (tool, path) in drags {
    alone = after_drag(tool, path, none)
    expect not alone.2
    for points in 1..=path.size { expect after_drag(tool, path, points) == alone }
  }
}

// ## Interrupted drags

// A press that comes while the pointer is still down, as when a menu has swallowed its release.
fn press_again(tab: BrowserTab) {
  tab.press_in("Shift", "enter")
  tab.fire_event(css("canvas"), "pointerdown")
  tab.pointer_up()
}

test "a drag whose end the page never hears of leaves nothing that Undo can't take back" {
  set_time_limit(120s)
  tab = open_charged_town()
  at_first = tab.bounding_boxes(css(".name"))
  begin_mouse_drag(tab, [faraday_stop, past_faraday])
  expect tab.bounding_boxes(css(".name")) != at_first
  press_again(tab)
  expect tab.bounding_boxes(css(".name")) == at_first
}

test "a cable or a flywheel whose touch is interrupted isn't built, even after a reload" {
  set_time_limit(120s)
  tab = open_charged_town()
  for gesture in [Gesture.lay_cable, :add_flywheel] {
    tab.click(gesture.tool.label)
    begin_finger_drag(tab, [gesture.from, gesture.to])
    tab.cancel_touch()
  }

  for _ in 0..2 {
    plan = save_and_read_map(tab)
    expect plan.network.cables.size == 1 and plan.flywheels.size == 1 and tab.is_disabled("Undo")
    tab.reload()
  }
}

type Interruption = other_tool(Text) | other_finger | canceled | release_lost

// The map after a gesture, where its stops are shown, and whether it made a step of Undo, which is
// then undone.
fn try_out(
  tab: BrowserTab,
  gesture: Gesture,
  interruption: Interruption?,
) -> (Plan, List<BoundingBox>, Bool) {
  tab.press_in(gesture.tool.label, "enter")
  if interruption == some(Interruption.release_lost) {
    begin_mouse_drag(tab, [gesture.from, gesture.to])
  } else {
    begin_finger_drag(tab, [gesture.from, gesture.to])
  }

  match interruption {
    some(:other_tool(label)) => {
      tab.press_in(label, "enter")
      tab.finger_up()
    }
    some(:other_finger) => {
      begin_finger_drag(tab, [vec2(32, 22)], finger: 2)
      tab.finger_up(finger: 2)
      tab.finger_up()
    }
    some(:canceled) => tab.cancel_touch()
    some(:release_lost) => press_again(tab)
    none => tab.finger_up()
  }

  left = (save_and_read_map(tab), tab.bounding_boxes(css(".name")), tab.is_enabled("Undo"))
  if left.2 { tab.press_in("Undo", "enter") }
  expect tab.is_disabled("Undo") and tab.count(css(".toast")) == 0
  left
}

test "whatever happens during a drag, it ends as it would have or leaves nothing behind" {
  set_time_limit(720s)
  tab = open_charged_town()
  untouched = (town.first_plan(), tab.bounding_boxes(css(".name")), false)
  expect tools.Tool.all.all(tool => Gesture.all.any(gesture => gesture.tool == tool))
  for gesture in Gesture.all {
    alone = try_out(tab, gesture, none)
    expect alone.0 != untouched.0 and alone.2
    expect try_out(tab, gesture, :other_finger) == alone
    for tool in tools.Tool.all {
      expect try_out(tab, gesture, :other_tool(tool.label)) == alone
    }

    expect try_out(tab, gesture, :canceled) == untouched
    expect try_out(tab, gesture, :release_lost) == untouched
  }
}

// ## Labels

fn is_inside(label: BoundingBox, map: BoundingBox) -> Bool {
  // The browser lays things out in 64ths of a pixel.
  slack = 1.0 / 64.0
  label.x >= map.x - slack
    and label.y >= map.y - slack
    and label.x + label.width <= map.x + map.width + slack
    and label.y + label.height <= map.y + map.height + slack
}

test "on a phone, the labels at the map's edges are whole" {
  set_time_limit(120s)
  tab = open_town(width: 390, height: 800)
  hold = css(".hold", text: "Held 3 s to save 3.35 kWh")
  expect is_inside(tab.bounding_box(hold), tab.bounding_box(css(".map")))
  resize(tab, 800, 390)
  expect is_inside(tab.bounding_box(css(".name", text: "Lamplight")), tab.bounding_box(css(".map")))
}

// Where a point of this plan is on the page.
fn pixel_in(map: BoundingBox, plan: Plan, point: Vec2) -> (F64, F64) {
  seen = painter.camera_for(painter.Extent.of(plan), map.width, map.height)
  across = ((point - seen.top_left) / seen.size).to_f64()
  (across.x * map.width, across.y * map.height)
}

// Whether a label comes within about two of its own lines of a pixel.
fn is_beside(label: BoundingBox, pixel: (F64, F64)) -> Bool {
  label.overlaps(BoundingBox { x: pixel.0 - 35.0, y: pixel.1 - 35.0, width: 70.0, height: 70.0 })
}

test "in a window of any shape, every label is wholly inside the map and beside its stop" {
  set_time_limit(480s)
  tab = open_town()
  var plan = town.first_plan()

  // These two lines run round the map's edges, so there are stops in its corners.
  for side in [F32(1), F32(-1)] {
    path = [vec2(-36, -26) * side, vec2(36, -26) * side, vec2(36, 22) * side]
    use_tool_in_pixels(
      tab,
      "Line",
      path.map(point => pixel_in(tab.bounding_box(css(".map")), plan, point)),
    )
    tools.apply(edit plan, :line, path)
  }

  tab.set_gpu_drawing(false)
  tab.set_frame_rate(10)
  windows = [(390, 800), (800, 390), (320, 480), (260, 200), (700, 699), (1800, 300), (200, 1200)]
  for (width, height) in windows {
    tab.resize(width, height)
    wait(1s)
    expect becomes_true(30s, () => tab.count(css(".hold")) > 0)
    map = tab.bounding_box(css(".map"))
    stops = plan.stops.map(stop => pixel_in(map, plan, plan.point_of(stop.place)))
    for hold in tab.bounding_boxes(css(".hold")) {
      expect is_inside(hold, map) and stops.any(stop => is_beside(hold, stop))
    }

    // An upright window shows no names.
    if width > height {
      names = tab.bounding_boxes(css(".name"))
      expect names.size == stops.size
      for index, name in names {
        expect is_inside(name, map) and is_beside(name, stops[index])
      }
    }

    expect not tab.overflows_horizontally(css(".map span"))
  }
}

// ## Tints

// How far apart the bands by Faraday and by Watt Wharf are, in their most different channel. The
// glow of a train or a spark adds a little to it.
fn tint_gap(tab: BrowserTab) -> Int {
  (a, b) = (color_at(tab, vec2(-34.7, -16)), color_at(tab, vec2(-18.7, -2)))
  max((a.r - b.r).abs(), max((a.g - b.g).abs(), (a.b - b.b).abs()))
}

test "Faraday and Watt Wharf share a tint only while a closed cable joins them" {
  set_time_limit(120s)
  tab = open_town()
  expect tint_gap(tab) > 50
  use_tool(tab, "Cable", [copper_row, watt_wharf])
  expect tint_gap(tab) < 25
  use_tool(tab, "Shift", [copper_row.mix(watt_wharf, 0.5)])
  expect tint_gap(tab) > 50
}

// ## Sparks

// Whether the rails have a spark's gold glow anywhere among these places.
fn shows_sparks(tab: BrowserTab, plan: Plan, places: [Place]) -> Bool {
  places.any(place => shows(tab, plan.point_of(place), (r, g, _) => min(r, g) > 170))
}

// The places that sparks from the town's cable are passing, well clear of any train or stop.
fn stream_from_cable(world: World) -> List<Place> {
  plan = world.railway.plan
  ends = [plan.network.cables[0].from, plan.network.cables[0].to]
  (crossing, others) = (
    world.sparks.filter(spark => ends.all(end => spark.route.has(end))),
    world.sparks.filter(spark => not ends.all(end => spark.route.has(end))),
  )
  trains = world.railway.fleet.trains.map(train => world.railway.beat_of(train).place)
  in_the_way = trains + others.flat_map(spark => spark.route)
  crossing.map(spark => spark.route[spark.hops.to_int_clamped()]).filter(place => {
    in_the_way.all(other => (plan.point_of(other) - plan.point_of(place)).length() > 4)
      and plan.stops.all(stop => (plan.point_of(stop.place) - plan.point_of(place)).length() > 2)
  })
}

test "sparks vanish from the screen when their cable is opened, or its closing is undone" {
  set_time_limit(240s)
  var twin = World(town.first_plan(), 3), plan = town.first_plan()
  cable = plan.network.cables[0]
  switch = plan.point_of(cable.from).mix(plan.point_of(cable.to), 0.5)
  plan.throw_cable(0)
  twin.replan(plan)
  var beats = 0
  while stream_from_cable(twin).size < 3 {
    twin.pass(0.1)
    beats += 1
    expect beats < 600
  }

  tab = open_town()
  use_tool(tab, "Shift", [switch])
  tab.set_gpu_drawing(false)
  tab.set_frame_rate(10)
  wait(100ms * beats)
  tab.set_frame_rate(60)
  draw(tab)
  stream = stream_from_cable(twin)
  expect shows_sparks(tab, plan, stream)
  if each(true, false) {
    use_tool(tab, "Shift", [switch])
  } else {
    tab.click("Undo")
    draw(tab)
  }

  expect not shows_sparks(tab, plan, stream)
}
