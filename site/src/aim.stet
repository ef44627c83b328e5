// What's under the pointer. tools.stet says what's then done with it.
import shading { Vec2 }
import ./rules/geometry { nearest_on_segment }
import ./rules/place { Place }
import ./rules/plan { Plan }
import ./scene/fixtures
import ./scene/layout

// These are all in spans. A pointer that's let go within `unsteadiness` of its press has only
// clicked, and distances that differ by less than `too_fine_to_see` count as the same.
pub const reach: F32 = 2
const unsteadiness: F32 = 1
const too_fine_to_see: F32 = 0.01

pub type Target = track(Place) | stop(Size) | switch(Place) | cable(Size) | flywheel(Size)

// The stop, switch or flywheel at a point. A cable counts only by the switch in its middle.
pub fn handle_at(plan: Plan, point: Vec2) -> Target? {
  match nearest(switches(plan) + stops(plan) + flywheels(plan), point) {
    // A flywheel is drawn over every stop, so no stop can hide it.
    some(:flywheel(index)) => :flywheel(index)
    other => covering_stop_at(plan, point) else other
  }
}

// Whatever is at a point: a handle, or else any part of a cable, or else bare track.
pub fn anything_at(plan: Plan, point: Vec2) -> Target? {
  handle_at(plan, point) else cable_at(plan, point) else :track(try place_at(plan, point))
}

// The nearest place on the line that shows at a point. Beside the tracks, that's the nearest line,
// unless another hides its near edge.
pub fn place_at(plan: Plan, point: Vec2) -> Place? {
  places = plan.network.places()
  near = try nearest_place(plan, places, point)
  post = plan.point_of(near)
  edge = post + (point - post).normalize_or_zero() * (fixtures.band_radius - too_fine_to_see)
  line = fixtures.line_shown_at(plan.network, point)
    else fixtures.line_shown_at(plan.network, edge)
    else near.line
  nearest_place(plan, places.filter(place => place.line == line), point)
}

// The place for a flywheel that's dragged between these points. It's where the Flywheel tool would
// put one, except that pointing at a flywheel means that one's place.
pub fn flywheel_landing(plan: Plan, from: Vec2, to: Vec2) -> Place? {
  if (to - from).length() < unsteadiness { return none }
  match try nearest(posts(plan) + flywheels(plan), to) {
    :flywheel(index) => plan.flywheels[index]
    else => place_at(plan, to)
  }
}

// The place for a stop that's dragged to a point. Unlike `place_at`, this isn't choosing among
// things that show, since a stop can't leave its line. So it has no reach, and the stop follows a
// pointer that strays. And as nothing is on top, a tie simply goes to the lower-numbered post.
pub fn stop_landing(plan: Plan, stop: Size, to: Vec2) -> Place {
  plan.network.nearest_on(plan.stops[stop].place.line, to)
}

// The stop that shows at a point, if it has another under it there.
fn covering_stop_at(plan: Plan, point: Vec2) -> Target? {
  is_on = plan.stops.map(stop => fixtures.stop_outline(plan, stop).covers(point))
  if is_on.count(it => it) < 2 { return none }
  :stop(try is_on.find_last_where(it => it))
}

// The nearest cable. One that's right under the pointer is drawn over every track, but otherwise
// it has to be nearer than they are.
fn cable_at(plan: Plan, point: Vec2) -> Target? {
  cables = cables_by(plan, point)
  if plan.network.cables.any(cable => fixtures.cable_outline(plan, cable).covers(point)) {
    return nearest(cables, point)
  }

  target = try nearest(posts(plan) + cables, point)
  if target is :cable(_) { target } else { none }
}

// ## The nearest thing

data Spot<T> { thing: T, at: Vec2 }

// The nearest of the things within reach. They're listed in the order that they're drawn, so of
// those that are equally near, the last is the one that shows.
fn nearest<T: Copy>(spots: [Spot<T>], to: Vec2) -> T? {
  distances = spots.map(spot => (spot.at - to).length())
  least = try distances.filter(distance => distance < reach).min()
  furthest = min(least + too_fine_to_see, reach)
  spots[try distances.find_last_where(distance => distance < furthest)].thing
}

fn nearest_place(plan: Plan, places: [Place], point: Vec2) -> Place? {
  nearest(places.map(place => Spot { thing: place, at: plan.point_of(place) }), point)
}

fn posts(plan: Plan) -> List<Spot<Target>> {
  plan.network.places().map(place => Spot { thing: Target.track(place), at: plan.point_of(place) })
}

// Each cable, at the part of it that's nearest to a point.
fn cables_by(plan: Plan, point: Vec2) -> List<Spot<Target>> {
  var spots = List<Spot<Target>>()
  for index, cable in plan.network.cables {
    at = nearest_on_segment(point, plan.point_of(cable.from), plan.point_of(cable.to))
    spots.push(Spot { thing: :cable(index), at })
  }

  spots
}

fn switches(plan: Plan) -> List<Spot<Target>> {
  var spots = List<Spot<Target>>()
  for index, cable in plan.network.cables {
    spots.push(Spot { thing: :cable(index), at: layout.cable_switch_center(plan, cable) })
  }

  for span, _ in plan.network.switches {
    spots.push(Spot { thing: :switch(span), at: layout.switch_center(plan, span) })
  }

  spots
}

fn stops(plan: Plan) -> List<Spot<Target>> {
  List.filled_by(plan.stops.size, index => Spot {
    thing: Target.stop(index),
    at: plan.point_of(plan.stops[index].place),
  })
}

fn flywheels(plan: Plan) -> List<Spot<Target>> {
  List.filled_by(plan.flywheels.size, index => Spot {
    thing: Target.flywheel(index),
    at: layout.flywheel_center(plan, plan.flywheels[index]),
  })
}
