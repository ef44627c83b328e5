// Chooses the tint of each section's band, so that the tints show where a spark can go.
import shading { Vec2 }
import ../rules/network { Network }
import ../rules/place { Place }
import ../rules/sections { is_shared }

pub table Tint | hex: u32 {
  blue         | 0x1f4fb8
  olive        | 0x8c7818
  purple       | 0x8c34a4
  green        | 0x1c6b26
  red          | 0x962a2a
  teal         | 0x128c9c
  gray         | 0x9a8aa0
}

// Bands whose middles come within this many spans overlap, or run side by side.
const touching_gap: F32 = 2.1
const far_away: F32 = 1e6

pub fn tints_of(network: Network) -> Map<Place, Tint> {
  // Joined sections always share a tint.
  claim every place in network.places() { result.has(place) }
  claim every place, tint in result { is_shared(network, result, place, tint) }

  section_at = sections.numbered(network)
  chosen = choose(gaps_between(network, section_at))
  var tints = Map<Place, Tint>()
  for place, section in section_at {
    invariant every other: Place {
      is_done = section_at.has(other) and not _rest.has(other)
      tints.get(other) == (if is_done { chosen.get(section_at[other]) } else { none })
    }

    invariant every other, _ in section_at { _rest.has(other) or tints.has(other) }

    tints[place] = chosen[section]
  }

  tints
}

// How near each section's band comes to each other's, in spans. The two sides of an open switch are
// a span apart, and the two ends of an open cable count as having no gap.
fn gaps_between(network: Network, section_at: Map<Place, Size>) -> List<List<F32>> {
  count = (section_at.values().max() else -1) + 1
  var points = List.filled(count, List<Vec2>())
  for place, section in section_at { points[section].push(network.point_of(place)) }

  // A closed cable has a band too, and is at most nine spans long.
  for cable in network.cables.filter(cable => cable.contact == :closed) {
    (from, to) = (network.point_of(cable.from), network.point_of(cable.to))
    for ninth in 1..9 {
      points[section_at[cable.from]].push(from.mix(to, F32(ninth) / 9))
    }
  }

  var gaps = List.filled(count, List.filled(count, far_away))
  for a in 0..count {
    for b in 0..a { set_gap(edit gaps, a, b, least_gap(points[a], points[b])) }
  }

  for cable in network.cables {
    (a, b) = (section_at[cable.from], section_at[cable.to])
    if a != b { set_gap(edit gaps, a, b, 0) }
  }

  gaps
}

fn set_gap(edit gaps: List<List<F32>>, a: Size, b: Size, gap: F32) {
  gaps[a][b] = gap
  gaps[b][a] = gap
}

fn least_gap(points: [Vec2], others: [Vec2]) -> F32 {
  var least = far_away
  for point in points {
    for other in others { least = min(least, (point - other).length()) }
  }

  least
}

// Each section in turn takes the tint that's furthest from it so far. So it repeats the tint of one
// that it touches only if those that it touches have every tint between them.
fn choose(gaps: [List<F32>]) -> List<Tint> {
  var chosen: List<Tint?> = List.filled(gaps.size, none)
  for section in tinting_order(gaps) {
    var nearest = List.filled(Tint.all.size, far_away)
    for other, gap in gaps[section] {
      if chosen[other] is some(tint) { nearest[Int(tint)] = min(nearest[Int(tint)], gap) }
    }

    chosen[section] = Tint.all.max_by(tint => nearest[Int(tint)])
  }

  chosen.map(tint => tint else panic("the order has every section"))
}

// The section that touches fewest goes last, and so on among the rest. So at its turn a section
// touches few that have a tint, however many cross it. This is the order of Matula and Beck.
fn tinting_order(gaps: [List<F32>]) -> List<Size> {
  var left: List<Size> = List.filled_by(gaps.size, section => section), order = List<Size>()
  var touches: List<Int> = gaps.map(row => row.count(gap => gap <= touching_gap))
  while left.min_by(section => touches[section]) is some(last) {
    order.push(last)
    left.retain(section => section != last)
    for other in left {
      if gaps[last][other] <= touching_gap { touches[other] -= 1 }
    }
  }

  order.reversed()
}
