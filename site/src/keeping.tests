// What outlasts a reload, and what one tab sees of another.
import shading { Vec2, vec2 }
import test_tabs { BrowserTab, css, wait }
import ./steps {
  beside_lime, by_faraday, drag_without_letting_go, draw, faraday_stop, on_lime, open_town, shows,
  shows_flywheel,
}

with test_tabs

const red_switch = vec2(2.3, -2)
const copper_row = vec2(-19, -13)
const watt_wharf = vec2(-17.6, -5.8)

fn shows_closed(tab: BrowserTab, point: Vec2) -> Bool { shows(tab, point, (r, g, _) => g > r + 60) }

// Closes a switch, shifts Dynamo, draws a line, lays a cable, moves the flywheel and ends all
// holds.
fn build(tab: BrowserTab) {
  changes: List<(Text, List<Vec2>)> = [
    ("Shift", [red_switch]),
    ("Shift", [vec2(6, -2), vec2(9, -2)]),
    ("Line", [vec2(-14, 22), vec2(10, 22)]),
    ("Cable", [copper_row, watt_wharf]),
    ("Shift", [by_faraday, on_lime]),
  ]
  tab.set_gpu_drawing(false)
  for (tool, path) in changes {
    tab.click(tool)
    drag_without_letting_go(tab, path)
    tab.pointer_up()
  }

  tab.type("Hold limit", "0")
}

fn expect_built(tab: BrowserTab) {
  draw(tab)
  expect tab.count(css(".name")) == 22
  expect shows_closed(tab, red_switch) and shows_closed(tab, copper_row.mix(watt_wharf, 0.5))
  expect shows_flywheel(tab, beside_lime) and not shows_flywheel(tab, by_faraday)
  tab.set_gpu_drawing(false)
}

test "a reload keeps each finished change and the limit, but not a drag in progress" {
  set_time_limit(240s)
  tab = open_town()
  dynamo = tab.bounding_box(css(".name", text: "Dynamo"))
  build(tab)
  (names, boxes) = (tab.texts(css(".name")), tab.bounding_boxes(css(".name")))
  expect not boxes.has(dynamo)
  drag_without_letting_go(tab, [faraday_stop, vec2(-29, -16)])
  expect tab.bounding_boxes(css(".name")) != boxes

  tab.reload()
  always(() => tab.count(css(".hold")) == 0, () => wait(100ms))
  expect_built(tab)
  expect tab.texts(css(".name")) == names and tab.bounding_boxes(css(".name")) == boxes
  expect tab.is_disabled("Undo") and tab.value("Hold limit") == "0"
}
