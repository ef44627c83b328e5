import shading { Vec2, vec2 }
import ../rules/plan { Plan }
import ../rules/town
import ../tools { Tool }
import ./fixtures
import ./shapes { disc }

type Pixels = Int where 1 <= it <= 4000

// The points are in 255ths of the map's width and height, so they reach its very edges.
data Gesture { width: Pixels, height: Pixels, tool: Tool, from: (u8, u8), to: (u8, u8) }

fn view_of(plan: Plan, width: Pixels, height: Pixels) -> Camera2d {
  camera_for(Extent.of(plan), F64(width), F64(height))
}

fn point_in(camera: Camera2d, across: (u8, u8)) -> Vec2 {
  camera.top_left + vec2(F32(across.0), F32(across.1)) / 255 * camera.size
}

// This has a flywheel at every place, since one may be dragged to any of them.
fn all_that_is_built(plan: Plan) -> List<Shape> {
  fixtures.shapes_of(plan)
    + plan.network.places().map(place => disc(layout.flywheel_center(plan, place), 1.6, black))
}

fn is_in_view(camera: Camera2d, point: Vec2, radius: F32) -> Bool {
  room = (point - camera.top_left).min(camera.top_left + camera.size - point)
  min(room.x, room.y) >= radius
}

test "whatever is built in any windows is all in view in any other, and isn't stretched" (
  gestures: [Gesture; 4],
  width: Pixels,
  height: Pixels,
) {
  var plan = town.first_plan()
  for gesture in gestures {
    seen = view_of(plan, gesture.width, gesture.height)
    path = [point_in(seen, gesture.from), point_in(seen, gesture.to)]
    for tool in [Tool.line, gesture.tool] {
      tools.apply(edit plan, tool, path) catch _ { continue }
    }
  }

  camera = view_of(plan, width, height)
  expect (camera.size.x / F32(width) / (camera.size.y / F32(height)) - 1).abs() < 0.001
  for shape in all_that_is_built(plan) {
    expect is_in_view(camera, shape.from, shape.radius)
    expect is_in_view(camera, shape.to, shape.radius)
  }
}

test "the untouched town has the middle 76 spans by 46, in any window" (
  width: Pixels,
  height: Pixels,
) {
  camera = view_of(town.first_plan(), width, height)
  expect camera.top_left == camera.size * -0.5
  expect (min(camera.size.x / 76, camera.size.y / 46) - 1).abs() < 0.0001
}
