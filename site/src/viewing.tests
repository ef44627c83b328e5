// How much of the map is in view, as lines are drawn and the window changes.
import test_tabs { BrowserTab, css, wait }
import ./steps { begin_mouse_drag_in_pixels, draw, open_town, resize, use_tool_in_pixels }

with test_tabs

// Looks down from the top of the map, just left of each name, for the white stops of a fourth line.
fn new_stops_in_view(tab: BrowserTab) -> List<(F64, F64)> {
  tab.bounding_boxes(css(".name"))[20..].filter_map(name => {
    column = List.filled_by(14, step => (name.x - 13.2, 2.0 + F64(step) * 2.0))
    column.first_where(((x, y)) => {
      color = tab.color_at(css("canvas"), x, y)
      min(color.r, min(color.g, color.b)) > 220
    })
  })
}

test "a line that's drawn above the town on an upright phone is in reach when it's turned" {
  set_time_limit(120s)
  tab = open_town(width: 390, height: 800)
  use_tool_in_pixels(tab, "Line", [(60.0, 30.0), (330.0, 30.0)])
  resize(tab, 800, 390)
  stops = new_stops_in_view(tab)
  expect stops.size == 4
  use_tool_in_pixels(tab, "Erase", [((stops[0].0 + stops[1].0) / 2.0, stops[0].1)])
  expect tab.count(css(".name")) == 20
}

test "a line that Undo brings back is in view, though the phone has been turned" {
  set_time_limit(120s)
  tab = open_town(width: 390, height: 800)
  use_tool_in_pixels(tab, "Line", [(60.0, 30.0), (330.0, 30.0)])
  use_tool_in_pixels(tab, "Erase", [(195.0, 30.0)])
  resize(tab, 800, 390)
  expect tab.count(css(".name")) == 20
  tab.click("Undo")
  draw(tab)
  expect new_stops_in_view(tab).size == 4
}

test "the view keeps still during a drag, and makes room for a line once it's let go" {
  set_time_limit(120s)
  tab = open_town(width: 800, height: 390)
  tab.set_gpu_drawing(false)
  faraday = css(".name", text: "Faraday")
  at_first = tab.bounding_box(faraday)
  tab.click("Line")
  begin_mouse_drag_in_pixels(tab, [(100.0, 1.0), (400.0, 1.0)])
  wait(35ms)
  expect tab.bounding_box(faraday) == at_first
  tab.pointer_up()
  wait(35ms)
  expect tab.bounding_box(faraday).y > at_first.y + 5.0
}

test "the panel leaves room for the map, even in a window that's narrower than the panel" {
  set_time_limit(120s)
  tab = open_town(width: 260, height: 200)
  expect tab.bounding_box(css("canvas")).width > 70.0
}
