// Building on the page with a pointer, and taking that back with Undo.
import shading { vec2 }
import test_tabs { becomes_true, css }
import ./landmarks { at_pixel, below_town, joined_town, on_lime, red_switch }
import ./readings { kept_in, shows_closed, shows_flywheel, shows_open, shows_white }
import ./rules/place { Place }
import ./rules/samples { rose }
import ./rules/town
import ./steps {
  click_at, mouse_drag, move_mouse, open_charged_town, open_quick_town, open_town, use_tool,
}

with test_tabs

test "the tools build a line, and what goes on it" {
  set_time_limit(480s)
  tab = open_town()
  use_tool(tab, "Line", below_town)
  use_tool(tab, "Stop", [vec2(2, 22)])
  expect tab.count(css(".name")) == 23
  use_tool(tab, "Shift", [vec2(2, 22), vec2(-2, 22)])
  expect shows_white(tab, vec2(-2, 22))
  use_tool(tab, "Switch", [vec2(3, 22)])
  expect shows_open(tab, vec2(3.5, 22))
  use_tool(tab, "Shift", [vec2(3.5, 22)])
  expect shows_closed(tab, vec2(3.5, 22))
  use_tool(tab, "Cable", [vec2(0, 22), vec2(0, 16)])
  expect shows_closed(tab, vec2(0, 19))
  use_tool(tab, "Flywheel", [vec2(6, 22)])
  expect shows_flywheel(tab, vec2(6, 24.7))
  use_tool(tab, "Erase", [vec2(-7, 22)])
  expect tab.count(css(".name")) == 20
  tab.click("Undo")
  expect tab.count(css(".name")) == 23
  use_tool(tab, "Line", [vec2(0, 0)])
  expect tab.is_visible("That's too short or too long for a line.")
}

test "a thirteenth stop is refused and changes nothing, until one of the twelve is erased" {
  set_time_limit(240s)
  plan = town.first_plan()
  posts = plan.stop_posts(:lime)
  expect posts.size == 8
  midway = List.filled_by(5, leg => plan.point_of(Place {
    line: :lime,
    post: (posts[leg] + posts[leg + 1]) / 2,
  }))

  tab = open_charged_town()
  tab.click("Stop")
  for point in midway[..4] { click_at(tab, point) }
  tab.set_frame_rate(10)
  expect becomes_true(30s, () => tab.count(css(".hold")) > 0)
  holds = tab.texts(css(".hold"))

  click_at(tab, midway[4])
  expect tab.count(css(".name")) == 24 and tab.texts(css(".hold")) == holds
  expect tab.is_visible("A line has at most twelve stops.")

  tab.click("Erase")
  click_at(tab, midway[0])
  tab.click("Stop")
  click_at(tab, midway[4])
  for stops in [24, 23, 24, 23, 22, 21] {
    expect tab.count(css(".name")) == stops
    tab.click("Undo")
  }

  expect tab.is_disabled("Undo")
}

test "a line's last two stops can't be erased, and trying makes no step of Undo" {
  set_time_limit(120s)
  tab = open_town()
  use_tool(tab, "Line", [at_pixel(240, 500), at_pixel(480, 500)])
  use_tool(tab, "Erase", [at_pixel(260, 500)])
  expect tab.is_visible("A line needs at least two stops.") and tab.count(css(".name")) == 22
  tab.click("Undo")
  expect kept_in(tab)?.plan == town.first_plan() and tab.is_disabled("Undo")
}

test "a right click uses no tool" {
  set_time_limit(120s)
  tab = open_quick_town()
  tab.click("Erase")
  move_mouse(tab, on_lime)
  tab.right_click(css("canvas"))
  expect tab.count(css(".name")) == 20 and tab.is_disabled("Undo")
  expect tab.stored_keys(:local).is_empty()

  click_at(tab, on_lime)
  expect tab.count(css(".name")) == 12
}

test "a dragged stop stays behind where it has no room, and passes another once it finds some" {
  set_time_limit(240s)
  (end, post) = each((at_pixel(290, 260), 35), (at_pixel(245, 205), 24))
  tab = open_quick_town()
  mouse_drag(tab, List.filled_by(151, step => at_pixel(440 - step, 260)) + [end])
  stops = kept_in(tab)?.plan.stops else panic("the drag is kept")
  expect stops[2..4].map(stop => (stop.name, stop.place))
    == [("Joule Park", rose(30)), ("Dynamo", rose(post))]
  expect tab.count(css(".toast")) == 0

  tab.click("Undo")
  expect kept_in(tab)?.plan == town.first_plan() and tab.is_disabled("Undo")
}

test "Undo goes back just 100 steps" {
  set_time_limit(480s)
  tab = open_quick_town()
  for _ in 0..101 { click_at(tab, red_switch) }
  for _ in 0..100 {
    expect tab.is_enabled("Undo")
    tab.click("Undo")
  }

  expect tab.is_disabled("Undo") and tab.is_enabled("Start over")
  expect kept_in(tab)?.plan == joined_town()
}
