// The routes that sparks can take through a network. They're found once, whenever it changes.
import ./network { Network, conducts }
import ./place { Line, Place }
import ./track { max_posts }

// A spark can make this many hops. Each span is one hop, and so is each cable.
pub const reach = 32

pub type Distance = Int where 0 <= it <= reach

// `back` is the place before this one on the shortest route from the origin.
data Hop { back: Place, distance: Distance }

// Every place that a spark can get to from one origin. Following the hops back from any of them
// leads to the origin, through nothing but conductors.
spec fn is_fan(network: Network, origin: Place, hops: Map<Place, Hop>) -> Bool {
  every place, hop in hops {
    if hop.distance == 0 {
      place == origin
    } else {
      conducts(network, hop.back, place)
        and hops.get(hop.back) is some(earlier)
        and earlier.distance == hop.distance - 1
    }
  }
}

// Whether everything that's one hop from this place has been found, within this distance.
spec fn leads_on(network: Network, hops: Map<Place, Hop>, place: Place, within: Int) -> Bool {
  every next: Place {
    if conducts(network, place, next) { hops.get(next) is some(hop) and hop.distance <= within }
  }
}

// Whether the search has gone on from every place that's nearer than `depth`.
spec fn is_searched(network: Network, origin: Place, hops: Map<Place, Hop>, depth: Int) -> Bool {
  hops.get(origin) is some(start) and start.distance == 0 and every place, hop in hops {
    hop.distance >= depth or leads_on(network, hops, place, hop.distance + 1)
  }
}

spec fn are_at(hops: Map<Place, Hop>, places: [Place], distance: Int) -> Bool {
  every place in places { hops.get(place) is some(hop) and hop.distance == distance }
}

pub spec fn is_route(network: Network, route: [Place]) -> Bool {
  every index in 1..route.size { conducts(network, route[index - 1], route[index]) }
}

// `chart` has the fans' distances again, with a row and a column for each post that there could be.
pub type Wiring {
  pub readonly network: Network,
  fans: Map<Place, Map<Place, Hop>>,
  chart: List<List<u8>>,
}
  claim @chart.size == chart_size and every origin: Place {
    if chart_index(origin) is some(index) {
      is_row_for(@chart[index], @fans.get(origin) else Map())
    }
  }
  claim every origin, hops in @fans { is_fan(@network, origin, hops) }
  claim every origin, hops in @fans { is_searched(@network, origin, hops, reach) }
  claim every line, track in @network.tracks {
    every post in 0..track.posts.size { @fans.has(Place { line, post }) }
  }

// Whether the wiring's network has just the same posts and conductors as this one.
pub spec fn is_wired_for(wiring: Wiring, network: Network) -> Bool {
  has_same_posts = every line: Line {
    wiring.network.tracks.get(line)?.posts.size == network.tracks.get(line)?.posts.size
  }

  has_same_posts and every a: Place {
    every b: Place { conducts(wiring.network, a, b) == conducts(network, a, b) }
  }
}

pub fn Wiring.new(take network: Network) -> Wiring {
  claim identical(result.network, network)

  var fans = Map<Place, Map<Place, Hop>>()
  for origin in network.places() { fans[origin] = fan_out(network, origin) }
  chart = List.filled_by(chart_size, index => {
    origin = Place { line: Line.all[index / max_posts], post: index % max_posts }
    row_for(fans.get(origin) else Map())
  })

  Wiring { network, fans, chart }
}

// A breadth-first search, so each place is first found by its shortest route.
fn fan_out(network: Network, origin: Place) -> Map<Place, Hop> {
  claim is_fan(network, origin, result) and is_searched(network, origin, result, reach)

  var hops = Map<Place, Hop>(), frontier: List<Place> = [origin]
  hops[origin] = Hop { back: origin, distance: 0 }
  for distance in 1..reach + 1 {
    invariant is_fan(network, origin, hops) and are_at(hops, frontier, distance - 1)
    invariant is_searched(network, origin, hops, distance - 1)
    invariant every place, hop in hops { hop.distance < distance - 1 or frontier.has(place) }

    var next = List<Place>()
    for done, back in frontier {
      invariant is_fan(network, origin, hops) and is_searched(network, origin, hops, distance - 1)
      invariant are_at(hops, frontier, distance - 1) and are_at(hops, next, distance)
      invariant every place, hop in hops {
        hop.distance < distance - 1 or frontier.has(place) or next.has(place)
      }

      invariant every place in frontier[..done] { leads_on(network, hops, place, distance) }

      neighbors = network.neighbors(back)
      for tried, place in neighbors {
        invariant is_fan(network, origin, hops) and is_searched(network, origin, hops, distance - 1)
        invariant are_at(hops, frontier, distance - 1) and are_at(hops, next, distance)
        invariant every found, hop in hops {
          hop.distance < distance - 1 or frontier.has(found) or next.has(found)
        }

        invariant every found in frontier[..done] { leads_on(network, hops, found, distance) }
        invariant every found in neighbors[..tried] { hops.has(found) }

        if hops.has(place) { continue }
        hops[place] = Hop { back, distance }
        next.push(place)
      }
    }

    frontier = next
  }

  hops
}

// How many hops a spark needs, or none if it can't get there.
pub fn Wiring.distance(self, from: Place, to: Place) -> Distance? {
  (try (try @fans.get(from)).get(to)).distance
}

// No route of up to 32 hops is missed, and none is shorter than the one that the wiring has.
pub proof fn finds_the_shortest(wiring: Wiring, route: [Place]) {
  require 1 <= route.size <= 33 and is_route(wiring.network, route)
  require wiring.network.tracks.get(route[0].line) is some(track)
    and 0 <= route[0].post < track.posts.size

  claim wiring.distance(route[0], route[route.size - 1]) is some(hops) and hops < route.size

  if route.size > 1 { finds_the_shortest(wiring, route[..route.size - 1]) }
}

// Every place that a spark passes, with both ends.
pub fn Wiring.route(self, from: Place, to: Place) -> List<Place>? {
  // Wherever there's a distance, there's an unbroken route of just that length.
  claim (result is none) == (@distance(from, to) is none)
  claim if result is some(route) { @distance(from, to) is some(hops) and route.size == hops + 1 }
  claim if result is some(route) {
    route.first() == from and route.last() == to and is_route(@network, route)
  }

  distance = try @distance(from, to)
  hops = try @fans.get(from)
  var places = List.filled(distance + 1, to)
  for index in reverse 0..distance {
    invariant hops.get(places[index]) is some(hop) and hop.distance == index
    invariant every later in index + 1..=distance {
      conducts(@network, places[later - 1], places[later])
    }

    places[index] = (try hops.get(places[index + 1])).back
  }

  places
}

// ## The chart
// Most of a forecast's work is looking up distances, and a browser is slow to find a place in a
// Map.

const chart_size = Line.all.size * max_posts
const out_of_reach: u8 = 255

fn chart_index(place: Place) -> Size? {
  if 0 <= place.post < max_posts { Int(place.line) * max_posts + place.post } else { none }
}

spec fn is_row_for(row: [u8], hops: Map<Place, Hop>) -> Bool {
  row.size == chart_size and every place: Place {
    if chart_index(place) is some(index) {
      row[index] == (hops.get(place)?.distance else out_of_reach)
    }
  }
}

fn row_for(hops: Map<Place, Hop>) -> List<u8> {
  claim is_row_for(result, hops)

  var row = List.filled(chart_size, out_of_reach)
  for place, hop in hops {
    invariant row.size == chart_size and every other: Place {
      if chart_index(other) is some(index) {
        row[index]
          == (if hops.has(other) and not _rest.has(other) {
            hops[other].distance
          } else {
            out_of_reach
          })
      }
    }

    if chart_index(place) is some(index) { row[index] = u8(hop.distance) }
  }

  row
}

pub fn Wiring.charted_distance(self, from: Place, to: Place) -> Distance? {
  claim result == @distance(from, to)

  row = chart_index(from) else return @distance(from, to)
  column = chart_index(to) else return @distance(from, to)
  Distance.of(@chart[row][column])
}
