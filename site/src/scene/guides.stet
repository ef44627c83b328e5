// What's drawn to guide a player, and isn't part of the world: the keyboard's cursor, what a drag
// would make, and the ring that picks out a stop.
import shading { Vec2, white }
import ../aim
import ../rules/place { Place }
import ../rules/plan { Plan }
import ../tools { Tool }
import ./fixtures
import ./layout { flywheel_center }
import ./movers { dial_radius, ice }
import ./shapes { Shape, bar, ring }

// The picking ring is three thin ones side by side, wider than the cursor or a hold's dial.
const picking_radius: F64 = 3.15
const picking_radii = [picking_radius - 0.15, picking_radius, picking_radius + 0.15]

// That ring reaches 0.26 spans to each side, and a stop reaches 1.28 from its middle, which is more
// than a switch does. So either can touch the ring only from within their sum, here rounded up.
const touching_reach: F64 = 1.6
const least_touching = F32(picking_radius - touching_reach)
const most_touching = F32(picking_radius + touching_reach)

pub fn cursor_ring(at: Vec2) -> List<Shape> { ring(at, aim.reach, white) }

// This goes round the stop of a report's chosen row. It's drawn after the fixtures, so the switches
// and stops that it touches are drawn again, to show over it.
pub fn picking_ring(plan: Plan, place: Place) -> List<Shape> {
  at = plan.point_of(place)
  picking_radii.flat_map(radius => ring(at, F32(radius), white * 2)) + fixtures.switches_and_stops(
    plan,
    point => least_touching < (point - at).length() < most_touching,
  )
}

// Shows the line or the cable that's being drawn, or the flywheel that's being dragged.
pub fn drag_trail(plan: Plan, tool: Tool, path: [Vec2]) -> List<Shape> {
  (first, last) = (path[0], path[path.size - 1])
  match tool {
    :hand if aim.handle_at(plan, first) is some(:flywheel(_)) =>
      dragged_flywheel(plan, last, aim.flywheel_landing(plan, first, last))
    :line => List.filled_by(path.size - 1, index => bar(path[index], path[index + 1], 0.2, white))
    :cable => [bar(first, last, 0.12, white)]
    else => []
  }
}

// A flywheel that's being dragged is a ring at the pointer, and an outline where it would land.
fn dragged_flywheel(plan: Plan, pointer: Vec2, landing: Place?) -> List<Shape> {
  var all = ring(pointer, 0.85, ice * 0.3)
  if landing is some(place) and not plan.flywheels.has(place) {
    at = flywheel_center(plan, place)
    all.push(bar(plan.point_of(place), at, 0.1, white))
    all += ring(at, dial_radius, white)
  }

  all
}
