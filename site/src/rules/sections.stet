// Which parts of a network are joined. A section here is all that power can flow through, over any
// number of closed switches and cables.
import ./network { Network, conducts }
import ./place { Place }

// Whether everything that power can reach from this place in one hop has this value.
pub spec fn is_shared<T: Equal>(
  network: Network,
  values: Map<Place, T>,
  place: Place,
  value: T,
) -> Bool {
  every other: Place {
    if conducts(network, place, other) { values.get(other) == value }
  }
}

// Gives each place the number of its section, counting from 0.
pub fn numbered(network: Network) -> Map<Place, Size> {
  claim every place in network.places() { result.has(place) }
  claim every place, section in result { is_shared(network, result, place, section) }

  var sections = Map<Place, Size>(), count: Size = 0
  for start in network.places() {
    if sections.has(start) { continue }
    fill(network, edit sections, start, count)
    count += 1
  }

  sections
}

// Gives a number to all that's joined to a place that has none yet.
fn fill(network: Network, edit sections: Map<Place, Size>, start: Place, number: Size) {
  proved require not sections.has(start)
  proved require every place, section in sections { is_shared(network, sections, place, section) }
  claim sections.has(start) and every place, _ in old sections { sections.has(place) }
  claim every place, section in sections { is_shared(network, sections, place, section) }

  sections[start] = number
  var pending: List<Place> = [start]
  while pending.pop() is some(from) {
    invariant every place in pending { sections.get(place) == number }
    invariant every place, section in sections {
      section == number or is_shared(network, sections, place, section)
    }

    invariant every place, section in sections {
      pending.has(place) or is_shared(network, sections, place, section)
    }

    neighbors = network.neighbors(from)
    for done, next in neighbors {
      invariant sections.has(start) and every place, _ in old sections { sections.has(place) }
      invariant sections.get(from) == number
      invariant every place in pending { sections.get(place) == number }
      invariant every place in neighbors[..done] { sections.get(place) == number }
      invariant every place, section in sections {
        section == number or is_shared(network, sections, place, section)
      }

      invariant every place, section in sections {
        place == from or pending.has(place) or is_shared(network, sections, place, section)
      }

      prove conducts(network, from, next) and conducts(network, next, from)
      if sections.has(next) { continue }
      sections[next] = number
      pending.push(next)
    }
  }
}
