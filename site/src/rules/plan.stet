// What a person has built, and the changes that they can make. A change that's refused does
// nothing.
import shading { Vec2 }
import ./lawful {
  are_lawful_cables, are_lawful_stops, are_lawful_switches, are_same_map, is_lawful,
}
import ./names { unused_name }
import ./network { Cable, Contact, Network }
import ./place { Line, Place }
import ./track { Track }

const max_cables = 6
const max_flywheels = 3
const max_stops = 12  // This is for each line, and is what the longest is drawn with.

// These are all in spans.
const longest_cable: F32 = 9
const least_stop_gap = 5
const least_switch_gap = 3
const usual_stop_gap = 13
const room_at_ends = 2

pub table Refusal   | message: Str {
  no_lines_left     | "All six lines are in use. Erase one first."
  no_cables_left    | "All six cables are in use. Erase one first."
  no_flywheels_left | "All three flywheels are in use. Move one, or erase it."
  no_stops_left     | "A line has at most twelve stops."
  bad_length        | "That's too short or too long for a line."
  along_itself      | "A line can't run along itself."
  cable_too_long    | "A cable doesn't stretch that far."
  cable_not_needed  | "A cable has to go to another line, or a distant part of this one."
  stop_too_close    | "That's too close to another stop, or to the end of the line."
  last_stops        | "A line needs at least two stops."
  no_room           | "There's no room for that there."
}

pub data Stop { place: Place, name: Text }

// From one map to another, a stop is known by its line and its name.
pub fn Stop.is_namesake_of(self, other: Stop) -> Bool {
  @place.line == other.place.line and @name == other.name
}

pub type Plan {
  pub readonly network: Network = Network {},
  pub readonly stops: List<Stop> = [],
  pub readonly flywheels: List<Place> = [],
}
  // The ledger knows a flywheel by its place, so two at one place would give out one charge twice.
  claim @flywheels.size <= 3
  claim every later in 0..@flywheels.size {
    every earlier in 0..later { @flywheels[earlier] != @flywheels[later] }
  }
  // Each stop adds trains and forecasts, so a line with more would slow the clock.
  claim every line: Line { @stops.count(stop => stop.place.line == line) <= 12 }
  claim every stop in @stops { @network.tracks.has(stop.place.line) }

pub fn Plan.new() -> Plan { Plan {} }

pub fn Plan.point_of(self, place: Place) -> Vec2 { @network.point_of(place) }

// Unlike `==`, this ignores the order in which things were built, and which way a cable was laid.
pub fn Plan.is_same_map_as(self, other: Plan) -> Bool {
  claim result == are_same_map(self, other)

  @is_part_of(other) and other.is_part_of(self)
}

fn Plan.is_part_of(self, other: Plan) -> Bool {
  Network { tracks, switches, cables } = other.network
  @stops.all(stop => other.stops.has(stop))
    and @flywheels.all(place => other.flywheels.has(place))
    and @network.cables.all(
      cable => cables.has(cable) or cables.has(Cable { ..cable, from: cable.to, to: cable.from })
    )
    and @network.switches == switches
    and @network.tracks == tracks
}

// ## Lines

// A new line comes with evenly spaced stops, and is all one section.
pub fn Plan.add_line(edit self, take track: Track) -> ignorable Line {
  line = Line.all.first_where(line => not @network.tracks.has(line)) else fail Refusal.no_lines_left
  posts = usual_stops(track)
  @network.tracks[line] = track
  for post in posts { @push_stop(Place { line, post }) }
  line
}

fn usual_stops(track: Track) -> List<Int> {
  if track.is_ring {
    count = max(track.span_count() / usual_stop_gap, 2)
    return List.filled_by(count, stop => stop * track.span_count() / count)
  }

  length = track.span_count() - 2 * room_at_ends
  legs = max(length / usual_stop_gap, 1)
  List.filled_by(legs + 1, stop => room_at_ends + stop * length / legs)
}

pub fn Plan.remove_line(edit self, line: Line) {
  @network.tracks.retain((other, _) => other != line)
  @network.switches.retain((place, _) => place.line != line)
  @network.cables.retain(cable => cable.from.line != line and cable.to.line != line)
  @stops.retain(stop => stop.place.line != line)
  @flywheels.retain(place => place.line != line)
}

// ## Stops

// The posts at which a line's trains stop, in order.
pub fn Plan.stop_posts(self, line: Line) -> List<Int> {
  claim every stop in @stops { stop.place.line != line or result.has(stop.place.post) }

  @stops.filter(stop => stop.place.line == line).map(stop => stop.place.post).sorted()
}

fn Plan.stop_count(self, line: Line) -> Int { @stops.count(stop => stop.place.line == line) }

pub fn Plan.add_stop(edit self, place: Place) {
  spec is_full = (old @stops).count(stop => stop.place.line == place.line) == 12
  claim is_full == (fails Refusal.no_stops_left)

  if @stop_count(place.line) >= max_stops { fail Refusal.no_stops_left }
  if not has_room(@network.track(place.line), @stop_posts(place.line), place.post) {
    fail Refusal.stop_too_close
  }

  @push_stop(place)
}

// Slides a stop along its own line.
pub fn Plan.move_stop(edit self, index: Size, post: Int) {
  from = @stops[index].place
  others = @stop_posts(from.line).filter(other => other != from.post)
  if not has_room(@network.track(from.line), others, post) { fail Refusal.stop_too_close }
  @stops[index].place.post = post
}

pub fn Plan.remove_stop(edit self, index: Size) {
  if @stop_count(@stops[index].place.line) <= 2 { fail Refusal.last_stops }
  _ = @stops.remove(index)
}

fn Plan.push_stop(edit self, place: Place) {
  proved require @network.tracks.has(place.line)
  proved require @stop_count(place.line) < max_stops

  @stops.push(Stop { place, name: unused_name(@stops.map(stop => stop.name)) })
}

fn has_room(track: Track, others: [Int], post: Int) -> Bool {
  is_inside = track.is_ring or room_at_ends <= post <= track.span_count() - room_at_ends
  is_inside and others.all(other => track.spans_between(other, post) >= least_stop_gap)
}

// ## Switches and cables

// Cuts the span that begins at this place, with a switch that starts open.
pub fn Plan.add_switch(edit self, span: Place) {
  track = @network.track(span.line)
  is_crowded = @network.switches.any(
    (other, _) => other.line == span.line
      and track.spans_between(other.post, span.post) < least_switch_gap
  )
  if is_crowded or span.post >= track.span_count() { fail Refusal.no_room }
  @network.switches[span] = :open
}

pub fn Plan.throw_switch(edit self, span: Place) {
  if edit @network.switches.get(span) is some(contact) { contact = thrown(contact) }
}

pub fn Plan.remove_switch(edit self, span: Place) { _ = @network.switches.swap_remove(span) }

pub fn Plan.add_cable(edit self, from: Place, to: Place) {
  if @network.cables.size >= max_cables { fail Refusal.no_cables_left }
  if (@point_of(from) - @point_of(to)).length() > longest_cable { fail Refusal.cable_too_long }
  if from.line == to.line
      and F32(@network.track(from.line).spans_between(from.post, to.post)) <= longest_cable {
    fail Refusal.cable_not_needed
  }

  if @network.cables.any(cable => [cable.from, cable.to].all(end => end == from or end == to)) {
    fail Refusal.no_room
  }

  @network.cables.push(Cable { from, to })
}

pub fn Plan.throw_cable(edit self, index: Size) {
  @network.cables[index].contact = thrown(@network.cables[index].contact)
}

pub fn Plan.remove_cable(edit self, index: Size) { _ = @network.cables.remove(index) }

table thrown(contact: Contact) -> Contact {
  :open   => :closed
  :closed => :open
}

// ## Flywheels

pub fn Plan.add_flywheel(edit self, place: Place) {
  if @flywheels.size >= max_flywheels { fail Refusal.no_flywheels_left }
  if @flywheels.has(place) { fail Refusal.no_room }
  @flywheels.push(place)
}

pub fn Plan.move_flywheel(edit self, index: Size, place: Place) {
  if @flywheels[index] != place and @flywheels.has(place) { fail Refusal.no_room }
  @flywheels[index] = place
}

pub fn Plan.remove_flywheel(edit self, index: Size) { _ = @flywheels.remove(index) }

// ## Plans from outside

pub data Unlawful {}

// The plan that has just these parts. They're added one by one, so whatever a tool would be refused
// is refused here too.
pub fn Plan.of(network: Network, stops: [Stop], flywheels: [Place]) -> Plan {
  claim if succeeds { is_lawful(result) }
  claim if succeeds {
    identical(result.network.tracks, network.tracks)
      and result.stops == stops
      and result.network.switches == network.switches
      and result.network.cables == network.cables
      and result.flywheels == flywheels
  }

  var plan = Plan { network: Network { tracks: network.tracks } }
  plan.restore_stops(stops)
  plan.restore_switches(network.switches)
  plan.restore_cables(network.cables)
  plan.restore_flywheels(flywheels)
  for line, track in network.tracks {
    if not track.is_unbroken() or plan.stop_count(line) < 2 { fail Unlawful {} }
  }

  plan
}

fn Plan.restore_stops(edit self, stops: [Stop]) {
  proved require @stops.is_empty()
  claim if succeeds {
    @stops == stops and are_lawful_stops(@network.tracks, @stops)
  }

  for done, stop in stops {
    invariant @stops == stops[..done] and are_lawful_stops(@network.tracks, @stops)

    is_named = not stop.name.is_blank() and @stops.all(other => other.name != stop.name)
    if not is_named or not @network.has_post(stop.place) { fail Unlawful {} }
    @add_stop(stop.place)
    @stops[done].name = stop.name
  }
}

fn Plan.restore_switches(edit self, switches: Map<Place, Contact>) {
  proved require @network.switches.is_empty()
  claim if succeeds { @network.switches == switches }
  claim if succeeds { are_lawful_switches(@network.tracks, @network.switches) }

  for span, contact in switches {
    invariant are_lawful_switches(@network.tracks, @network.switches)
    invariant every other: Place {
      @network.switches.get(other) == (if _rest.has(other) { none } else { switches.get(other) })
    }

    if not @network.has_post(span) { fail Unlawful {} }
    @add_switch(span)
    @network.switches[span] = contact
  }
}

fn Plan.restore_cables(edit self, cables: [Cable]) {
  proved require @network.cables.is_empty()
  claim if succeeds {
    @network.cables == cables and are_lawful_cables(@network.tracks, cables)
  }

  for done, cable in cables {
    if not @network.has_post(cable.from) or not @network.has_post(cable.to) { fail Unlawful {} }
    @add_cable(cable.from, cable.to)
    @network.cables[done].contact = cable.contact
  }
}

fn Plan.restore_flywheels(edit self, flywheels: [Place]) {
  proved require @flywheels.is_empty()
  claim if succeeds {
    @flywheels == flywheels and flywheels.all(place => @network.has_post(place))
  }

  for place in flywheels {
    if not @network.has_post(place) { fail Unlawful {} }
    @add_flywheel(place)
  }
}
