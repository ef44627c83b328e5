// Everything that carries power: the tracks, the switches that cut them into sections, and the
// cables that join one section to another.
import shading { Vec2 }
import ./place { Line, Place }
import ./track { Track }

pub type Contact = open | closed

// Each cable has a switch of its own in the middle.
pub data Cable { from: Place, to: Place, contact: Contact = :closed }

// A switch sits on the span that begins at its place.
pub data Network {
  tracks: Map<Line, Track> = Map(),
  switches: Map<Place, Contact> = Map(),
  cables: List<Cable> = [],
}

// Whether power can pass directly between two places.
pub spec fn conducts(network: Network, a: Place, b: Place) -> Bool {
  is_live_span(network, a, b) or is_live_span(network, b, a) or any cable in network.cables {
    cable.contact == :closed
      and ((cable.from == a and cable.to == b) or (cable.from == b and cable.to == a))
  }
}

spec fn is_live_span(network: Network, from: Place, to: Place) -> Bool {
  track = network.tracks.get(from.line) else return false
  last = track.posts.size - 1
  is_span = (0 <= from.post < last and to.post == from.post + 1)
    or (track.is_ring and from.post == last and to.post == 0)
  from.line == to.line and is_span and network.switches.get(from) != some(Contact.open)
}

// The places that power can reach from here in one hop.
pub fn Network.neighbors(self, place: Place) -> List<Place> {
  claim every other: Place { result.has(other) == conducts(self, place, other) }

  var found = @cables.filter_map(cable => cable.leads_from(place))
  if @post_after(place) is some(next) and not @is_cut(place) { found.push(next) }
  if @post_before(place) is some(previous) and not @is_cut(previous) { found.push(previous) }
  found
}

fn Cable.leads_from(self, place: Place) -> Place? {
  if @contact == :open { return none }
  if place == @from { @to } else if place == @to { @from } else { none }
}

// Whether the span that begins here has an open switch.
pub fn Network.is_cut(self, span: Place) -> Bool { @switches.get(span) is some(:open) }

pub fn Network.post_after(self, place: Place) -> Place? {
  track = try @tracks.get(place.line)
  last = track.posts.size - 1
  if 0 <= place.post < last { return Place { ..place, post: place.post + 1 } }
  if track.is_ring and place.post == last { Place { ..place, post: 0 } } else { none }
}

fn Network.post_before(self, place: Place) -> Place? {
  track = try @tracks.get(place.line)
  last = track.posts.size - 1
  if 0 < place.post <= last { return Place { ..place, post: place.post - 1 } }
  if track.is_ring and place.post == 0 { Place { ..place, post: last } } else { none }
}

pub fn Network.places(self) -> List<Place> {
  claim every line, track in @tracks {
    every post in 0..track.posts.size { result.has(Place { line, post }) }
  }

  var places = List<Place>()
  for line, track in @tracks {
    for post in 0..track.posts.size { places.push(Place { line, post }) }
  }

  places
}

pub fn Network.has_post(self, place: Place) -> Bool {
  @tracks.get(place.line) is some(track) and 0 <= place.post < track.posts.size
}

pub fn Network.track(self, line: Line) -> read Track {
  @tracks.get(line) else panic("nothing stands on a line that isn't drawn")
}

pub fn Network.point_of(self, place: Place) -> Vec2 { @track(place.line).point_at(F32(place.post)) }

// The place on a line that's nearest to a point, however far off that is. Distances count in whole
// hundredths of a span, and a tie goes to the lower-numbered post.
pub fn Network.nearest_on(self, line: Line, point: Vec2) -> Place {
  places = @places().filter(place => place.line == line)
  places.min_by(place => ((@point_of(place) - point).length() * 100).to_int_clamped())
    else panic("a line has posts")
}
