// What each tool does to a plan, given where the pointer went.
import shading { Vec2 }
import ./aim { flywheel_landing, handle_at, place_at }
import ./rules/plan { Plan }
import ./rules/sketch

pub table Tool | label: Str | hint: Str {
  hand         | "Shift"    | "Click a red switch to join two sections. Drag a white stop to shift it, or a flywheel to any track."
  line         | "Line"     | "Drag to draw a line. End where you began to make a ring."
  stop         | "Stop"     | "Click a track to add a stop."
  switch       | "Switch"   | "Click a track to cut it into two sections."
  cable        | "Cable"    | "Drag from one line to another nearby, to join their power."
  flywheel     | "Flywheel" | "Click a track to place one of three flywheels. Look for scorch marks."
  erase        | "Erase"    | "Click anything to take it away."
}

// `path` is all that the pointer passed while it was down.
pub fn apply(edit plan: Plan, tool: Tool, path: [Vec2]) {
  (first, last) = (path[0], path[path.size - 1])
  match tool {
    :hand => match (handle_at(plan, first), handle_at(plan, last)) {
      (some(:flywheel(index)), _) =>
        plan.move_flywheel(index, flywheel_landing(plan, first, last) else return)
      (_, some(:switch(span))) => plan.throw_switch(span)
      (_, some(:cable(index))) => plan.throw_cable(index)
      else => return
    }
    :line => _ = plan.add_line(sketch.track_from(path))
    :stop => plan.add_stop(place_at(plan, last) else return)
    :switch => plan.add_switch(place_at(plan, last) else return)
    :cable => plan.add_cable(place_at(plan, first) else return, place_at(plan, last) else return)
    :flywheel => plan.add_flywheel(place_at(plan, last) else return)
    :erase => erase(edit plan, last)
  }
}

// The stop that a press takes hold of, if any. It moves with the pointer, and `apply` isn't used.
pub fn stop_held(plan: Plan, tool: Tool, press: Vec2) -> Size? {
  if tool == :hand and handle_at(plan, press) is some(:stop(index)) { index } else { none }
}

// The plan with a stop dragged to a point, or none if it doesn't move. Where it has no room, it
// stays behind until the pointer finds some.
pub fn with_stop_dragged(plan: Plan, stop: Size, to: Vec2) -> Plan? {
  place = aim.stop_landing(plan, stop, to)
  if place == plan.stops[stop].place { return none }
  var moved = copy plan
  moved.move_stop(stop, place.post) catch _ { return none }
  moved
}

fn erase(edit plan: Plan, point: Vec2) {
  target = aim.anything_at(plan, point) else return
  match target {
    :track(place) => plan.remove_line(place.line)
    :stop(index) => plan.remove_stop(index)
    :switch(span) => plan.remove_switch(span)
    :cable(index) => plan.remove_cable(index)
    :flywheel(index) => plan.remove_flywheel(index)
  }
}
