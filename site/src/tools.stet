// What each tool does to a plan, given where the pointer went.
import shading { Vec2 }
import ./rules/place { Place }
import ./rules/plan { Plan, Refusal }
import ./rules/sketch
import ./scene/fixtures
import ./scene/movers { flywheel_center }

pub table Tool | label: Str | hint: Str {
  hand         | "Shift"    | "Click a red switch to join two sections. Drag a white stop to shift it, or a flywheel to any track."
  line         | "Line"     | "Drag to draw a line. End where you began to make a ring."
  stop         | "Stop"     | "Click a track to add a stop."
  switch       | "Switch"   | "Click a track to cut it into two sections."
  cable        | "Cable"    | "Drag from one line to another nearby, to join their power."
  flywheel     | "Flywheel" | "Click a track to place one of three flywheels. Look for scorch marks."
  erase        | "Erase"    | "Click anything to take it away."
}

// A pointer that's let go within this many spans of its press has only clicked.
const unsteadiness: F32 = 1

// Distances that differ by less than this many spans count as the same.
const too_fine_to_see: F32 = 0.01

pub type Target = stop(Size) | switch(Place) | cable(Size) | flywheel(Size)

// `path` is all that the pointer passed while it was down.
pub fn apply(edit plan: Plan, tool: Tool, path: [Vec2]) {
  (first, last) = (path[0], path[path.size - 1])
  match tool {
    :hand => match (target_at(plan, first), target_at(plan, last)) {
      (some(:flywheel(index)), _) =>
        plan.move_flywheel(index, landing(plan, first, last) else return)
      (_, some(:switch(span))) => plan.throw_switch(span)
      (_, some(:cable(index))) => plan.throw_cable(index)
      else => return
    }
    :line => draw(edit plan, path)
    :stop => plan.add_stop(place_at(plan, last) else return)
    :switch => plan.add_switch(place_at(plan, last) else return)
    :cable => plan.add_cable(place_at(plan, first) else return, place_at(plan, last) else return)
    :flywheel => plan.add_flywheel(place_at(plan, last) else return)
    :erase => erase(edit plan, last)
  }
}

// The place for a flywheel that's dragged between these points. It's where the Flywheel tool would
// put one, except that pointing at a flywheel means that one's place.
pub fn landing(plan: Plan, from: Vec2, to: Vec2) -> Place? {
  if (to - from).length() < unsteadiness { return none }
  posts = plan.network.places()
  points = posts.map(place => plan.point_of(place))
    + plan.flywheels.map(place => flywheel_center(plan, place))
  index = try nearest(points, to)
  if index < posts.size { place_at(plan, to) } else { plan.flywheels[index - posts.size] }
}

// A track that couldn't be read back after a reload isn't drawn.
fn draw(edit plan: Plan, path: [Vec2]) {
  track = sketch.track_from(path) else fail Refusal.bad_length
  if not track.is_unbroken() { fail Refusal.bad_length }
  if sketch.doubled_spans(track) > 0 { fail Refusal.along_itself }
  plan.add_line(track)
}

fn erase(edit plan: Plan, point: Vec2) {
  match target_at(plan, point) else cable_at(plan, point) {
    some(:stop(index)) => plan.remove_stop(index)
    some(:switch(span)) => plan.remove_switch(span)
    some(:cable(index)) => plan.remove_cable(index)
    some(:flywheel(index)) => plan.remove_flywheel(index)
    none => plan.remove_line((place_at(plan, point) else return).line)
  }
}

pub fn target_at(plan: Plan, point: Vec2) -> Target? {
  var targets = List<(Target, Vec2)>()
  for index, cable in plan.network.cables {
    targets.push((:cable(index), plan.point_of(cable.from).mix(plan.point_of(cable.to), 0.5)))
  }

  for span, _ in plan.network.switches {
    targets.push((:switch(span), plan.network.track(span.line).point_at(F32(span.post) + 0.5)))
  }

  for index, stop in plan.stops { targets.push((:stop(index), plan.point_of(stop.place))) }
  for index, place in plan.flywheels {
    targets.push((:flywheel(index), flywheel_center(plan, place)))
  }

  target = targets[try nearest(targets.map(it => it.1), point)].0

  // Where one stop covers another, only a flywheel can lie over them.
  is_on = plan.stops.map(stop => fixtures.stop_outline(plan, stop).covers(point))
  if is_on.count(it => it) < 2 or target is :flywheel(_) { return target }
  :stop(try is_on.find_last_where(it => it))
}

// The cable that passes nearest to a point, unless a track is nearer and no cable hides it.
fn cable_at(plan: Plan, point: Vec2) -> Target? {
  is_hidden = plan.network.cables.any(cable => fixtures.cable_outline(plan, cable).covers(point))
  posts = if is_hidden { [] } else { plan.network.places().map(place => plan.point_of(place)) }
  cables = plan.network.cables.map(
    cable => sketch.nearest_on_segment(point, plan.point_of(cable.from), plan.point_of(cable.to))
  )
  index = try nearest(posts + cables, point)
  if index < posts.size { none } else { :cable(index - posts.size) }
}

// The nearest place on the line that shows at a point. Beside the tracks, that's the nearest line,
// unless another hides its near edge.
fn place_at(plan: Plan, point: Vec2) -> Place? {
  places = plan.network.places()
  near = try nearest_place(plan, places, point)
  post = plan.point_of(near)
  edge = post + (point - post).normalize_or_zero() * (fixtures.band_radius - too_fine_to_see)
  line = fixtures.line_shown_at(plan.network, point)
    else fixtures.line_shown_at(plan.network, edge)
    else near.line
  nearest_place(plan, places.filter(place => place.line == line), point)
}

fn nearest_place(plan: Plan, places: [Place], point: Vec2) -> Place? {
  places[try nearest(places.map(place => plan.point_of(place)), point)]
}

// The nearest of the points that are within two spans. They're listed in the order that they're
// drawn, so of those that are equally near, the last is the one that shows.
fn nearest(points: [Vec2], to: Vec2) -> Size? {
  distances = points.map(point => (point - to).length())
  least = try distances.filter(distance => distance < 2).min()
  distances.find_last_where(distance => distance < min(least + too_fine_to_see, 2))
}
