// Moving a flywheel on the page.
import shading { Vec2, vec2 }
import test_tabs { css }
import ./landmarks { beside_lime, beside_red_switch, by_faraday, on_lime, park, red_switch }
import ./readings { Figures, expect_nothing_changed, figures, shows, shows_flywheel, shows_open }
import ./steps {
  begin_finger_drag, begin_mouse_drag, draw, mouse_drag, open_charged_town, open_town, use_tool,
}

with test_tabs

test "Shift moves a flywheel, its charge becomes heat, and one Undo puts it back empty" {
  set_time_limit(120s)
  tab = open_charged_town()
  before = figures(tab)
  begin_mouse_drag(tab, [by_faraday, on_lime])
  expect figures(tab) == before
  tab.pointer_up()
  expect figures(tab) == Figures { ..before, stored: 0, heat: before.heat + before.stored }
  draw(tab)
  expect shows_flywheel(tab, beside_lime) and not shows_flywheel(tab, by_faraday)

  tab.click("Undo")
  expect figures(tab).stored == 0 and tab.is_disabled("Undo")
  draw(tab)
  expect shows_flywheel(tab, by_faraday) and not shows_flywheel(tab, beside_lime)
}

test "a flywheel that's let go on another's place stays where it was, and the page says why" {
  set_time_limit(120s)
  tab = open_town()
  use_tool(tab, "Flywheel", [on_lime])
  use_tool(tab, "Shift", [by_faraday, on_lime])
  expect tab.is_visible("There's no room for that there.")
  expect shows_flywheel(tab, by_faraday) and shows_flywheel(tab, beside_lime)
  tab.click("Undo")
  expect tab.is_disabled("Undo")
}

test "a flywheel that's let go on a switch stands beside it, and doesn't throw it" {
  set_time_limit(120s)
  tab = open_town()
  use_tool(tab, "Shift", [by_faraday, red_switch])
  expect shows_open(tab, red_switch)
  expect shows_flywheel(tab, beside_red_switch) and not shows_flywheel(tab, by_faraday)
}

test "a flywheel's drag shows where it would land, and the view keeps still" {
  set_time_limit(120s)
  tab = open_charged_town()
  expect tab.has_text(css(".hint"), "or a flywheel to any track")
  names = tab.bounding_boxes(css(".name"))
  outline = beside_lime + vec2(0, -1.35)
  expect not shows(tab, outline, (r, _, _) => r > 180)
  begin_mouse_drag(tab, [by_faraday, on_lime])
  draw(tab)
  expect shows(tab, outline, (r, _, _) => r > 180) and shows_flywheel(tab, by_faraday)
  expect tab.bounding_boxes(css(".name")) == names
}

test "a flywheel that's clicked, put back, dropped in the park or interrupted changes nothing" {
  set_time_limit(120s)
  tab = open_charged_town()
  before = figures(tab)
  (own_place, along_rose) = (vec2(-26, -16), vec2(-22, -16))
  paths: List<List<Vec2>> = [
    [by_faraday],
    [by_faraday, on_lime, own_place],
    [by_faraday, along_rose, by_faraday, park],
  ]
  for path in paths {
    mouse_drag(tab, path)
    expect_nothing_changed(tab, before)
  }

  begin_finger_drag(tab, [by_faraday, on_lime])
  tab.cancel_touch()
  expect_nothing_changed(tab, before)
  draw(tab)
  expect shows_flywheel(tab, by_faraday)
}
