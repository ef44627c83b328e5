import colors
import shading { vec2 }
import vectors
import ../rules/sketch
import ../rules/town
import ../rules/track { Track, max_posts }
import ./pictures { Pile, shapes_at }
import ./tinting { Tint }

// How different two colors look, by their distance in Oklab. About 0.02 is just noticeable.
fn difference(a: Rgb, b: Rgb) -> F64 {
  (from, to) = (oklab(a), oklab(b))
  vectors.Vec3 { x: from.0 - to.0, y: from.1 - to.1, z: from.2 - to.2 }.length()
}

fn oklab(color: Rgb) -> (F64, F64, F64) {
  shown = color.to_srgb()
  [r, g, b] = [shown.r, shown.g, shown.b].map(level => u8((level * 255).to_int_clamped(0, 255)))
    else panic("there are three")
  colors.rgb(r, g, b).to_oklab()
}

const plainly_different = 0.12

test "any two tints are plainly different" {
  for later, tint in Tint.all {
    for other in Tint.all[..later] {
      expect difference(srgb(tint.hex), srgb(other.hex)) > plainly_different
    }
  }
}

// A slow way to find what's joined: each place takes its neighbors' least number, until none can.
fn joined_groups(network: Network) -> Map<Place, Int> {
  var groups = Map<Place, Int>()
  for number, place in network.places() { groups[place] = number }
  loop {
    before = groups
    for place in network.places() + network.places().reversed() {
      groups[place] = (network.neighbors(place) + [place])
          .filter_map(near => groups.get(near))
          .min()
        else panic("it has a number")
    }

    if groups == before { return groups }
  }
}

fn do_cross(a: Shape, b: Shape) -> Bool { straddles(a, b) and straddles(b, a) }

fn straddles(a: Shape, b: Shape) -> Bool {
  (a.to - a.from).cross(b.from - a.from) * (a.to - a.from).cross(b.to - a.from) < 0
}

// This reads the bands as they're drawn, so no two places may be at the very same point.
fn expect_honest_tints(network: Network) {
  (bands, groups) = (section_bands(network), joined_groups(network))
  var group_of_band = List<Int>(), tint_of_group = Map<Int, Rgb>()
  points = network.places().map(place => network.point_of(place))
  for band in bands {
    group = groups.values()[points.find(band.from) else panic("a band begins at a post")]
    group_of_band.push(group)
    expect tint_of_group.get_or_insert(group, band.color) == band.color
  }

  var meetings = network.cables.map(cable => (cable.from, cable.to))
  for span, _ in network.switches {
    meetings.push(
      (span, Place { ..span, post: (span.post + 1) % network.track(span.line).posts.size })
    )
  }

  var pairs = meetings.filter_map(((a, b)) => (try groups.get(a), try groups.get(b)))
  for later, band in bands {
    for earlier in 0..later {
      if do_cross(band, bands[earlier]) {
        pairs.push((group_of_band[later], group_of_band[earlier]))
      }
    }
  }

  // A section of one post has no band.
  for (a, b) in pairs {
    if a != b and tint_of_group.get(a) is some(tint) and tint_of_group.get(b) is some(other) {
      expect difference(tint, other) > plainly_different
    }
  }
}

type Change =
  | line(from: (u8, u8), to: (u8, u8))
  | switch(place: u16)
  | cable(from: u16, to: u8, is_open: Bool)
  | throw(switch: u8)

fn make(edit plan: Plan, change: Change) {
  places = plan.network.places()
  match change {
    :line(from, to) => {
      nudge = F32(plan.network.tracks.size) * 0.037
      corners = [from, to].map(((x, y)) => vec2(F32(x % 64) - 32, F32(y % 40) - 20) + nudge)
      plan.add_line(sketch.track_through(corners, false) else return)
    }
    :switch(place) => plan.add_switch(places[place % places.size])
    :cable(from, to, is_open) => {
      start = places[from % places.size]
      near = places.filter(place => (plan.point_of(place) - plan.point_of(start)).length() < 9)
      plan.add_cable(start, near[to % near.size])
      if is_open { plan.throw_cable(plan.network.cables.size - 1) }
    }
    :throw(switch) =>
      plan.throw_switch(plan.network.switches.keys()[switch % plan.network.switches.size])
  }
}

test "joined sections share a tint, and others differ wherever they cross or meet" (
  changes: [Change; 24],
) {
  var plan = town.first_plan()
  for change in changes {
    make(edit plan, change) catch _ { continue }
  }

  expect_honest_tints(plan.network)
}

test "the town's tints are honest, however its switches are thrown" (thrown: [Bool; 9]) {
  var plan = town.first_plan()
  for index, span in plan.network.switches.keys() {
    if thrown[index] { plan.throw_switch(span) }
  }

  expect_honest_tints(plan.network)
}

// Six of the longest lines, with a switch wherever one fits.
fn most_divided_plan() -> Plan {
  var plan = Plan()
  for number in 0..6 {
    way = shading.direction(F32(number) * 0.52)
    posts = List.filled_by(max_posts, post => way * F32(post - 80) + F32(number) * 1.3)
    line = plan.add_line(Track { posts, is_ring: false })
    for post in 1..max_posts - 1 by 3 { plan.add_switch(Place { line, post }) }
  }

  plan
}

test "the tints are honest on the map with the most sections" {
  expect_honest_tints(most_divided_plan().network)
}

test "the tint that shows beside a line's rails is its own, unless a later line is there too" (
  pile: Pile,
) {
  plan = pile.plan()
  (picture, tints) = (shapes_of(plan), tinting.tints_of(plan.network))
  places = plan.network.places()
  for index, place in places {
    track = plan.network.track(place.line)
    if place.post == track.span_count() or plan.network.is_cut(place) { continue }
    above = places[index..].filter(other => other.line != place.line)
    for side in [F32(-2.4), 2.4] {
      point = track.beside(F32(place.post) + 0.5, side)
      if above.any(other => (plan.point_of(other) - point).length() < 1.1) { continue }
      shown = shapes_at(picture, point).last() else panic("a track has a band")
      is_band = Tint.all.any(tint => srgb(tint.hex) == shown.color)
      if is_band { expect shown.color == srgb(tints[place].hex) }
    }
  }
}
