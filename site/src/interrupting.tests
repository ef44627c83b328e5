// Drags that meet another finger, a key or a button, or that the browser cuts short.
import shading { Vec2, vec2 }
import test_tabs { BoundingBox, BrowserTab, css }
import ./landmarks {
  Gesture, below_town, beside_red_switch, by_faraday, faraday_stop, on_lime, park, past_faraday,
  red_switch,
}
import ./readings { Figures, expect_nothing_changed, figures, shows_flywheel, shows_open }
import ./rules/plan { Plan }
import ./rules/town
import ./steps {
  begin_finger_drag, begin_mouse_drag, click_at, draw, open_charged_town, open_town,
  save_and_read_map, slide_finger,
}
import ./tools

with test_tabs

// ## Other fingers and tools

test "a second finger doesn't take over a drag" {
  set_time_limit(120s)
  tab = open_charged_town()
  begin_finger_drag(tab, [by_faraday])
  begin_finger_drag(tab, [park], finger: 2)
  slide_finger(tab, [red_switch])
  slide_finger(tab, [park + vec2(0, 1)], finger: 2)
  tab.finger_up(finger: 2)
  expect tab.is_disabled("Undo")
  tab.finger_up()
  draw(tab)
  expect shows_flywheel(tab, beside_red_switch) and shows_open(tab, red_switch)
}

test "choosing Erase while a flywheel is being dragged doesn't erase the line that it lands on" {
  set_time_limit(120s)
  tab = open_charged_town()
  begin_mouse_drag(tab, [by_faraday, on_lime])
  tab.press_in("Erase", "enter")
  tab.pointer_up()
  expect tab.count(css(".name")) == 20
}

// What a drag leaves, if a second finger comes and goes after this many of its points.
fn after_drag(
  tool: Str,
  path: [Vec2],
  stray_after: Int?,
) -> (List<BoundingBox>, Figures, Bool, Plan) {
  tab = open_charged_town()
  tab.click(tool)
  points = stray_after else path.size
  begin_finger_drag(tab, path[..points])
  if stray_after is not none {
    begin_finger_drag(tab, [vec2(32, 22), vec2(22, 24)], finger: 2)
    tab.finger_up(finger: 2)
  }

  slide_finger(tab, path[points..])
  tab.finger_up()
  left = (
    tab.bounding_boxes(css(".name")),
    figures(tab),
    tab.is_disabled("Undo"),
    save_and_read_map(tab),
  )

  // The next tab has to open on the town.
  tab.store(:local, "map", none, is_heard: false)
  tab.close()
  left
}

test "a drag of any kind ends the same, whenever another finger touches the map" {
  set_time_limit(480s)
  drags: List<(Text, List<Vec2>)> = [
    ("Shift", [by_faraday, on_lime]),
    ("Shift", [faraday_stop, past_faraday]),
    ("Line", below_town),
  ]
  for (tool, path) in drags {
    alone = after_drag(tool, path, none)
    expect not alone.2
    for points in 1..=path.size { expect after_drag(tool, path, points) == alone }
  }
}

// ## Drags that are cut short

test "a stop that's touched and never moved changes nothing, even if the touch is interrupted" {
  set_time_limit(120s)
  tab = open_charged_town()
  before = figures(tab)
  begin_finger_drag(tab, [faraday_stop])
  if each(true, false) { tab.finger_up() } else { tab.cancel_touch() }
  expect_nothing_changed(tab, before)
}

test "Undo and Start over each take back a drag that's in progress" {
  set_time_limit(240s)
  tab = open_town()
  tab.set_gpu_drawing(false)
  click_at(tab, red_switch)
  thrown = save_and_read_map(tab)
  for (button, plan) in [("Start over", town.first_plan()), ("Undo", thrown)] {
    begin_mouse_drag(tab, [faraday_stop, past_faraday])
    tab.press_in(button, "enter")
    tab.pointer_up()
    expect save_and_read_map(tab) == plan
  }
}

// A press that comes while the pointer is still down, as when a menu has swallowed its release.
fn press_again(tab: BrowserTab) {
  tab.press_in("Shift", "enter")
  tab.fire_event(css("canvas"), "pointerdown")
  tab.pointer_up()
}

test "a drag whose end the page never hears of leaves nothing that Undo can't take back" {
  set_time_limit(120s)
  tab = open_charged_town()
  at_first = tab.bounding_boxes(css(".name"))
  begin_mouse_drag(tab, [faraday_stop, past_faraday])
  expect tab.bounding_boxes(css(".name")) != at_first
  press_again(tab)
  expect tab.bounding_boxes(css(".name")) == at_first
}

test "a cable or a flywheel whose touch is interrupted isn't built, even after a reload" {
  set_time_limit(120s)
  tab = open_charged_town()
  for gesture in [Gesture.lay_cable, :add_flywheel] {
    tab.click(gesture.tool.label)
    begin_finger_drag(tab, [gesture.from, gesture.to])
    tab.cancel_touch()
  }

  for _ in 0..2 {
    plan = save_and_read_map(tab)
    expect plan.network.cables.size == 1 and plan.flywheels.size == 1 and tab.is_disabled("Undo")
    tab.reload()
  }
}

type Interruption = other_tool(Text) | other_finger | canceled | release_lost

// The map after a gesture, where its stops are shown, and whether it made a step of Undo, which is
// then undone.
fn try_out(
  tab: BrowserTab,
  gesture: Gesture,
  interruption: Interruption?,
) -> (Plan, List<BoundingBox>, Bool) {
  tab.press_in(gesture.tool.label, "enter")
  if interruption == some(Interruption.release_lost) {
    begin_mouse_drag(tab, [gesture.from, gesture.to])
  } else {
    begin_finger_drag(tab, [gesture.from, gesture.to])
  }

  match interruption {
    some(:other_tool(label)) => {
      tab.press_in(label, "enter")
      tab.finger_up()
    }
    some(:other_finger) => {
      begin_finger_drag(tab, [vec2(32, 22)], finger: 2)
      tab.finger_up(finger: 2)
      tab.finger_up()
    }
    some(:canceled) => tab.cancel_touch()
    some(:release_lost) => press_again(tab)
    none => tab.finger_up()
  }

  left = (save_and_read_map(tab), tab.bounding_boxes(css(".name")), tab.is_enabled("Undo"))
  if left.2 { tab.press_in("Undo", "enter") }
  expect tab.is_disabled("Undo") and tab.count(css(".toast")) == 0
  left
}

test "whatever happens during a drag, it ends as it would have or leaves nothing behind" {
  set_time_limit(720s)
  tab = open_charged_town()
  untouched = (town.first_plan(), tab.bounding_boxes(css(".name")), false)
  expect tools.Tool.all.all(tool => Gesture.all.any(gesture => gesture.tool == tool))
  for gesture in Gesture.all {
    alone = try_out(tab, gesture, none)
    expect alone.0 != untouched.0 and alone.2
    expect try_out(tab, gesture, :other_finger) == alone
    for tool in tools.Tool.all {
      expect try_out(tab, gesture, :other_tool(tool.label)) == alone
    }

    expect try_out(tab, gesture, :canceled) == untouched
    expect try_out(tab, gesture, :release_lost) == untouched
  }
}
