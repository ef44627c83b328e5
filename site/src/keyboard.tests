// Using the map with a keyboard alone.
import shading { Vec2, vec2 }
import test_tabs { css, open_tab }
import ./landmarks {
  Gesture, below_town, beside_lime, dynamo_stop, joined_town, on_lime, park, past_dynamo,
  red_switch,
}
import ./readings { kept_in, shows, shows_closed, shows_flywheel, shows_open, shows_white }
import ./rules/town
import ./steps { Keyboard, click_at, draw, open_quick_town, open_town, save_and_read_map }

with test_tabs

test "with only a keyboard, a switch can be thrown" {
  set_time_limit(120s)
  tab = open_town()
  tab.set_gpu_drawing(false)

  // The cursor begins in the middle of the town, and a step is a span.
  for key in ["tab", "right", "right", "up", "up", "enter"] { tab.press(key) }
  draw(tab)
  expect shows_closed(tab, red_switch)
}

test "the map ignores a key with Ctrl or Alt, and Enter clicks once however long it's held" {
  set_time_limit(120s)
  tab = open_quick_town()
  tab.focus(css("canvas"))
  for key in ["right", "right", "ctrl+right", "alt+down", "up", "up", "ctrl+enter"] {
    tab.press(key)
  }

  expect tab.is_disabled("Undo")

  tab.key_down("enter")
  for _ in 0..3 { tab.key_repeat("enter") }
  tab.key_up("enter")
  expect kept_in(tab)?.plan == joined_town()
  tab.click("Undo")
  expect kept_in(tab)?.plan == town.first_plan() and tab.is_disabled("Undo")
}

test "the cursor stops at the map's edge" {
  set_time_limit(120s)
  tab = open_quick_town()
  tab.focus(css("canvas"))
  for _ in 0..10 { tab.press("shift+right") }
  for _ in 0..7 { tab.press("shift+left") }
  for key in ["left", "up", "up", "enter"] { tab.press(key) }
  expect kept_in(tab)?.plan == joined_town()
}

// What use_tool does with a pointer, this does with keys. Enter both clicks and ends a drag.
fn use_keys(edit keys: Keyboard, tool: Str, path: [Vec2]) {
  keys.tab.set_gpu_drawing(false)
  keys.choose(tool)
  if path.size == 1 { keys.steer(path[0]) } else { keys.begin_drag(path) }
  keys.tab.press("enter")
  draw(keys.tab)
}

test "every tool does with keys what it does with a pointer" {
  set_time_limit(480s)
  tab = open_town()
  var keys = Keyboard { tab }
  use_keys(edit keys, "Line", below_town)
  use_keys(edit keys, "Stop", [vec2(2, 22)])
  expect tab.count(css(".name")) == 23
  use_keys(edit keys, "Shift", [vec2(2, 22), vec2(-2, 22)])
  expect shows_white(tab, vec2(-2, 22))
  use_keys(edit keys, "Switch", [vec2(3, 22)])
  expect shows_open(tab, vec2(3.5, 22))
  use_keys(edit keys, "Cable", [vec2(0, 22), vec2(0, 16)])
  expect shows_closed(tab, vec2(0, 19))
  use_keys(edit keys, "Flywheel", [vec2(6, 22)])
  expect shows_flywheel(tab, vec2(6, 24.7))
  use_keys(edit keys, "Shift", [vec2(6, 25), on_lime])
  expect shows_flywheel(tab, beside_lime)
  use_keys(edit keys, "Erase", [vec2(-7, 22)])
  expect tab.count(css(".name")) == 20
}

test "the cursor shows only for the keyboard, and Escape, Tab or a click takes back its drag" {
  set_time_limit(240s)
  tab = open_town()
  ring = vec2(0, 2)
  expect not shows(tab, ring, (r, _, _) => r > 180)
  tab.press("tab")
  draw(tab)
  expect shows(tab, ring, (r, _, _) => r > 180)

  tab.set_gpu_drawing(false)
  (dynamo, at_first) = (css(".name", text: "Dynamo"), tab.bounding_boxes(css(".name")))
  var keys = Keyboard { tab }
  keys.begin_drag([dynamo_stop, past_dynamo])
  expect not at_first.has(tab.bounding_box(dynamo))
  match each("escape", "tab", "click") {
    "click" => click_at(tab, park)
    key => tab.press(key)
  }

  expect tab.bounding_boxes(css(".name")) == at_first and tab.is_disabled("Undo")
}

test "a drag that's taken back by Escape or Tab leaves nothing, with any tool" {
  set_time_limit(240s)
  tab = open_tab("/")
  var keys = Keyboard { tab }
  for gesture in Gesture.all {
    for key in ["escape", "tab"] {
      keys.begin(gesture)
      tab.press(key)
      expect save_and_read_map(tab) == town.first_plan() and tab.is_disabled("Undo")
    }
  }
}
