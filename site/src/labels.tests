// Where the names and the holds are written.
import shading { Vec2, vec2 }
import test_tabs { BoundingBox, becomes_true, css, wait }
import ./rules/plan { Plan }
import ./rules/town
import ./scene/painter
import ./steps { open_town, resize, use_tool_in_pixels }
import ./tools

with test_tabs

fn is_inside(label: BoundingBox, map: BoundingBox) -> Bool {
  // The browser lays things out in 64ths of a pixel.
  slack = 1.0 / 64.0
  label.x >= map.x - slack
    and label.y >= map.y - slack
    and label.x + label.width <= map.x + map.width + slack
    and label.y + label.height <= map.y + map.height + slack
}

test "on a phone, the labels at the map's edges are whole" {
  set_time_limit(120s)
  tab = open_town(width: 390, height: 800)
  hold = css(".hold", text: "Held 3 s to save 3.35 kWh")
  expect is_inside(tab.bounding_box(hold), tab.bounding_box(css(".map")))
  resize(tab, 800, 390)
  expect is_inside(tab.bounding_box(css(".name", text: "Lamplight")), tab.bounding_box(css(".map")))
}

// Where a point of this plan is on the page.
fn pixel_in(map: BoundingBox, plan: Plan, point: Vec2) -> (F64, F64) {
  seen = painter.camera_for(painter.Extent.of(plan), map.width, map.height)
  across = ((point - seen.top_left) / seen.size).to_f64()
  (across.x * map.width, across.y * map.height)
}

// Whether a label comes within about two of its own lines of a pixel.
fn is_beside(label: BoundingBox, pixel: (F64, F64)) -> Bool {
  label.overlaps(BoundingBox { x: pixel.0 - 35.0, y: pixel.1 - 35.0, width: 70.0, height: 70.0 })
}

test "in a window of any shape, every label is wholly inside the map and beside its stop" {
  set_time_limit(480s)
  tab = open_town()
  var plan = town.first_plan()

  // These two lines run round the map's edges, so there are stops in its corners.
  for side in [F32(1), F32(-1)] {
    path = [vec2(-36, -26) * side, vec2(36, -26) * side, vec2(36, 22) * side]
    use_tool_in_pixels(
      tab,
      "Line",
      path.map(point => pixel_in(tab.bounding_box(css(".map")), plan, point)),
    )
    tools.apply(edit plan, :line, path)
  }

  tab.set_gpu_drawing(false)
  tab.set_frame_rate(10)
  windows = [(390, 800), (800, 390), (320, 480), (260, 200), (700, 699), (1800, 300), (200, 1200)]
  for (width, height) in windows {
    tab.resize(width, height)
    wait(1s)
    expect becomes_true(30s, () => tab.count(css(".hold")) > 0)
    map = tab.bounding_box(css(".map"))
    stops = plan.stops.map(stop => pixel_in(map, plan, plan.point_of(stop.place)))
    for hold in tab.bounding_boxes(css(".hold")) {
      expect is_inside(hold, map) and stops.any(stop => is_beside(hold, stop))
    }

    // An upright window shows no names.
    if width > height {
      names = tab.bounding_boxes(css(".name"))
      expect names.size == stops.size
      for index, name in names {
        expect is_inside(name, map) and is_beside(name, stops[index])
      }
    }

    expect not tab.overflows_horizontally(css(".map span"))
  }
}
