// The rules of a map that a Plan's own claims leave out, apart from those about lengths on the
// ground, and when two maps are the same. Only claims use this, and it shares no code with the
// plan's checks.
import ./network { Cable, Contact, Network }
import ./place { Line, Place }
import ./plan { Plan, Stop }
import ./track { Track }

pub spec fn is_lawful(plan: Plan) -> Bool {
  Network { tracks, switches, cables } = plan.network
  has_stops = every line, _ in tracks { plan.stops.count(stop => stop.place.line == line) >= 2 }
  has_stops
    and are_lawful_stops(tracks, plan.stops)
    and are_lawful_switches(tracks, switches)
    and are_lawful_cables(tracks, cables)
    and every place in plan.flywheels { is_post(tracks, place) }
}

pub spec fn are_lawful_stops(tracks: Map<Line, Track>, stops: [Stop]) -> Bool {
  every index, stop in stops {
    is_post(tracks, stop.place) and every other in stops[..index] {
      other.name != stop.name and are_apart(tracks, other.place, stop.place, 5)
    }
  }
}

pub spec fn are_lawful_switches(tracks: Map<Line, Track>, switches: Map<Place, Contact>) -> Bool {
  every span, _ in switches {
    is_post(tracks, span)
      and every other, _ in switches { other == span or are_apart(tracks, other, span, 3) }
  }
}

pub spec fn are_lawful_cables(tracks: Map<Line, Track>, cables: [Cable]) -> Bool {
  cables.size <= 6
    and every cable in cables { is_post(tracks, cable.from) and is_post(tracks, cable.to) }
}

// Whether each has just the things that the other has. A cable is the same from either end.
pub spec fn are_same_map(a: Plan, b: Plan) -> Bool {
  has_same_stops = every stop: Stop { a.stops.has(stop) == b.stops.has(stop) }
  has_same_flywheels = every place: Place { a.flywheels.has(place) == b.flywheels.has(place) }
  has_same_cables = every cable: Cable { has_cable(a, cable) == has_cable(b, cable) }
  a.network.tracks == b.network.tracks
    and a.network.switches == b.network.switches
    and has_same_stops
    and has_same_flywheels
    and has_same_cables
}

spec fn has_cable(plan: Plan, cable: Cable) -> Bool {
  any laid in plan.network.cables {
    laid.contact == cable.contact
      and ((laid.from, laid.to) == (cable.from, cable.to)
        or (laid.to, laid.from) == (cable.from, cable.to))
  }
}

spec fn is_post(tracks: Map<Line, Track>, place: Place) -> Bool {
  tracks.get(place.line) is some(track) and 0 <= place.post < track.posts.size
}

spec fn are_apart(tracks: Map<Line, Track>, a: Place, b: Place, spans: Int) -> Bool {
  if a.line == b.line and tracks.get(a.line) is some(track) {
    direct = (a.post - b.post).abs()
    direct >= spans and (not track.is_ring or track.posts.size - direct >= spans)
  }
}
