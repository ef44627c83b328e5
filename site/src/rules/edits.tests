// Edits for tests to draw, and a small map on which they often meet trains and sparks.
import math
import shading { direction, vec2 }
import ./network { Cable, Network }
import ./place { Line, Place }
import ./plan { Plan }
import ./samples { azure, level_track, rose, two_line_plan }
import ./track { Track }

pub type Shift = Int where -6 <= it <= 6

// Each number picks one of the things of that kind, counting round and round.
pub type Edit =
  | add_line(is_ring: Bool)
  | remove_line(u8)
  | add_stop(u8)
  | move_stop(u8, Shift)
  | remove_stop(u8)
  | add_switch(u8)
  | throw_switch(u8)
  | remove_switch(u8)
  | add_cable(u8, u8)
  | throw_cable(u8)
  | remove_cable(u8)
  | add_flywheel(u8)
  | move_flywheel(u8, u8)
  | remove_flywheel(u8)

fn ring() -> Track {
  posts = List.filled_by(42, post => vec2(30, 13) + direction(F32(post) * math.tau / 42) * 6.7)
  Track { posts, is_ring: true }
}

// Two lines and a ring, all joined, with stops that are uneven enough for holds to pay.
pub fn busy_plan() -> Plan {
  var plan = two_line_plan()
  plan.add_line(ring())
  plan.move_stop(1, 9)
  plan.move_stop(7, 35)
  plan.add_switch(rose(35))
  plan.throw_switch(rose(35))
  plan.add_cable(rose(20), azure(20))
  plan.add_cable(azure(30), Place { line: :lime, post: 31 })
  plan.add_flywheel(rose(12))
  plan
}

// The plan after an edit. It's the same if the edit is refused, or has nothing to act on.
pub fn edited(plan: Plan, change: Edit) -> Plan {
  var after = copy plan
  _ = make(edit after, change) catch _ { return plan }
  after
}

// The same map, with each kind of thing built in the opposite order and its cables laid backward.
pub fn built_backward(plan: Plan) -> Plan {
  Network { tracks, switches, cables } = plan.network
  network = Network {
    tracks: Map.of(tracks.keys().reversed(), line => (line, tracks[line])),
    switches: Map.of(switches.keys().reversed(), span => (span, switches[span])),
    cables: cables.reversed().map(cable => Cable { ..cable, from: cable.to, to: cable.from }),
  }

  Plan.of(network, plan.stops.reversed(), plan.flywheels.reversed()) catch _ {
    panic("it has the same parts")
  }
}

fn pick(number: u8, count: Size) -> Size? {
  if count == 0 { none } else { number % count }
}

fn one_of<T: Copy>(number: u8, items: [T]) -> T? { items[try pick(number, items.size)] }

fn make(edit plan: Plan, change: Edit) {
  (places, switches) = (plan.network.places(), plan.network.switches.keys())
  (cables, flywheels) = (plan.network.cables.size, plan.flywheels.size)
  match change {
    :add_line(is_ring) => _ = plan.add_line(if is_ring { ring() } else { level_track(40, 8) })
    :remove_line(line) => plan.remove_line(one_of(line, Line.all) else return)
    :add_stop(place) => plan.add_stop(one_of(place, places) else return)
    :move_stop(stop, shift) => {
      index = pick(stop, plan.stops.size) else return
      place = plan.stops[index].place
      posts = plan.network.track(place.line).posts.size
      plan.move_stop(index, (place.post + shift).floor_mod(posts))
    }
    :remove_stop(stop) => plan.remove_stop(pick(stop, plan.stops.size) else return)
    :add_switch(place) => plan.add_switch(one_of(place, places) else return)
    :throw_switch(switch) => plan.throw_switch(one_of(switch, switches) else return)
    :remove_switch(switch) => plan.remove_switch(one_of(switch, switches) else return)
    :add_cable(from, to) => {
      start = one_of(from, places) else return
      near = places.filter(place => (plan.point_of(place) - plan.point_of(start)).length() < 9)
      plan.add_cable(start, one_of(to, near.filter(place => place.line != start.line)) else return)
    }
    :throw_cable(cable) => plan.throw_cable(pick(cable, cables) else return)
    :remove_cable(cable) => plan.remove_cable(pick(cable, cables) else return)
    :add_flywheel(place) => plan.add_flywheel(one_of(place, places) else return)
    :move_flywheel(flywheel, place) =>
      plan.move_flywheel(pick(flywheel, flywheels) else return, one_of(place, places) else return)
    :remove_flywheel(flywheel) => plan.remove_flywheel(pick(flywheel, flywheels) else return)
  }
}
