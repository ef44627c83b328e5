// The parts of the picture that change only when the plan does, and which of them shows at a point.
import shading { Rgb, Vec2, rgb, srgb }
import ../rules/network { Cable, Contact, Network }
import ../rules/place { Line, Place }
import ../rules/plan { Plan, Stop }
import ../rules/track { Track }
import ./layout
import ./shapes { Shape, bar, disc }
import ./tinting

pub const ink = rgb(0.004, 0.005, 0.01)
const copper = rgb(0.8, 0.3, 0.1)

// A track is a band of its section's tint, with a narrower bed for the rails.
pub const band_radius: F32 = 0.9
const bed_radius: F32 = 0.52

pub fn shapes_of(plan: Plan) -> List<Shape> {
  var all = section_bands(plan.network)
  add_rails(edit all, plan.network)
  for cable in plan.network.cables {
    outline = cable_outline(plan, cable)
    all.extend([outline, Shape { ..outline, radius: 0.09, color: copper }])
  }

  all + switches_and_stops(plan, _ => true)
}

// `is_wanted` is asked about the middle of each.
pub fn switches_and_stops(plan: Plan, is_wanted: fn(Vec2) -> Bool) -> List<Shape> {
  var all = List<Shape>()
  for cable in plan.network.cables {
    at = layout.cable_switch_center(plan, cable)
    if not is_wanted(at) { continue }
    heading = (plan.point_of(cable.to) - plan.point_of(cable.from)).normalize_or_zero()
    add_switch(edit all, at, heading, cable.contact)
  }

  for span, contact in plan.network.switches {
    at = layout.switch_center(plan, span)
    if is_wanted(at) {
      add_switch(edit all, at, layout.switch_heading(plan, span), contact)
    }
  }

  for stop in plan.stops {
    if not is_wanted(plan.point_of(stop.place)) { continue }
    outline = stop_outline(plan, stop)
    all.extend([outline, Shape { ..outline, radius: 0.5, color: rgb(1.3, 1.3, 1.3) }])
  }

  all
}

pub fn cable_outline(plan: Plan, cable: Cable) -> Shape {
  bar(plan.point_of(cable.from), plan.point_of(cable.to), 0.22, ink)
}

pub fn stop_outline(plan: Plan, stop: Stop) -> Shape {
  (track, along) = (plan.network.track(stop.place.line), F32(stop.place.post))
  bar(track.beside(along, -2), track.beside(along, 2), 0.68, ink)
}

// The line whose track is uppermost at a point. Every bed lies over every band.
pub fn line_shown_at(network: Network, point: Vec2) -> Line? {
  var by_band: Line? = none, by_bed: Line? = none
  for place in network.places() {
    if (network.point_of(place) - point).length() > 2 { continue }  // No span reaches so far.
    next = network.post_after(place) else continue
    if band(network, place, next, ink).covers(point) { by_band = place.line }
    for half in [place.post * 2, place.post * 2 + 1] {
      if rail(network.track(place.line), half, 0, bed_radius, ink).covers(point) {
        by_bed = place.line
      }
    }
  }

  if by_bed is none { by_band } else { by_bed }
}

// Each closed cable and uncut span has a band in its section's tint. The cables' lie lowest, and
// the lines' are in the order of their rails, so the tint that shows is the top line's.
fn section_bands(network: Network) -> List<Shape> {
  var joins =
    network.cables.filter(cable => cable.contact == :closed).map(cable => (cable.from, cable.to))
  for place in network.places() {
    if network.post_after(place) is some(next) and not network.is_cut(place) {
      joins.push((place, next))
    }
  }

  tints = tinting.tints_of(network)
  joins.map(((from, to)) => band(network, from, to, srgb(tints[from].hex)))
}

fn band(network: Network, from: Place, to: Place, color: Rgb) -> Shape {
  bar(network.point_of(from), network.point_of(to), band_radius, color)
}

fn add_rails(edit all: List<Shape>, network: Network) {
  for line, track in network.tracks {
    layers: List<(F32, F32, Rgb)> = [
      (0, bed_radius, ink),
      (-1, 0.09, srgb(line.hex)),
      (1, 0.09, srgb(line.hex)),
    ]
    for (side, radius, color) in layers {
      for half in 0..track.span_count() * 2 { all.push(rail(track, half, side, radius, color)) }
    }
  }
}

// Rails and their beds are drawn half a span at a time.
fn rail(track: Track, half: Int, side: F32, radius: F32, color: Rgb) -> Shape {
  along = F32(half) / 2
  bar(track.beside(along, side), track.beside(along + 0.5, side), radius, color)
}

// A closed switch's blade is green and lies along the conductor. An open one's is red and across
// it.
fn add_switch(edit all: List<Shape>, at: Vec2, heading: Vec2, contact: Contact) {
  (blade, color) = match contact {
    :closed => (heading * 0.42, rgb(0.1, 1.3, 0.3))
    :open => (heading.perpendicular() * 0.42, rgb(1.6, 0.07, 0.05))
  }

  all.extend([disc(at, 1.05, ink), disc(at, 0.85, color * 0.6), disc(at, 0.74, ink)])
  all.push(bar(at - blade, at + blade, 0.17, color))
}
