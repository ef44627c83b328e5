import random
import ../rules/network { Cable }
import ../rules/samples { azure, level_track, rose, two_lines }

fn gaps_where(count: Size, do_touch: fn(Size, Size) -> Bool) -> List<List<F32>> {
  var gaps = List.filled(count, List.filled(count, far_away))
  for a in 0..count {
    for b in 0..a {
      set_gap(edit gaps, a, b, if do_touch(a, b) { 1 } else { 10 })
    }
  }

  gaps
}

// What's left when sections that touch fewer than seven of the rest are set aside, again and again.
fn tangle_in(gaps: [List<F32>]) -> List<Size> {
  var tangle: List<Size> = List.filled_by(gaps.size, section => section)
  for _ in gaps {
    tangle = tangle.filter(section => tangle.count(other => gaps[section][other] == 1) >= 7)
  }

  tangle
}

test "touching sections share a tint only in a tangle where each touches seven others" (
  seed: u32,
  density: u8,
) {
  var dice = random.new(seed)
  gaps = gaps_where(30, (_, _) => dice.below(400) < density)
  (tints, tangle) = (choose(gaps), tangle_in(gaps))
  for section, row in gaps {
    for other, gap in row {
      if gap == 1 { expect tints[section] != tints[other] or tangle.has(section) }
    }
  }
}

test "seven sections all differ, and eight that all touch repeat just one tint" {
  do_touch = each(true, false)
  expect Set.of(choose(gaps_where(7, (_, _) => do_touch))).size == 7
  expect Set.of(choose(gaps_where(8, (_, _) => true))).size == 7
}

test "a section that touches fifty others has a tint to itself" {
  hub: Size = each(0, 25, 50)
  tints = choose(gaps_where(51, (a, b) => a == hub or b == hub))
  expect tints.count(tint => tint == tints[hub]) == 1
}

fn first_gap(network: Network) -> F32 { gaps_between(network, sections.numbered(network))[0][1] }

test "sections touch through an open cable, or where a closed one's band crosses them" {
  var network = two_lines()
  expect first_gap(network) == 4
  network.cables.push(Cable { from: rose(10), to: azure(10), contact: :open })
  expect first_gap(network) == 0

  network.tracks[:lime] = level_track(60, 8)
  network.cables = [Cable { from: rose(10), to: Place { line: :lime, post: 10 } }]
  expect first_gap(network) < 0.5
}

test "a map with no lines has no tints" { expect tints_of(Network {}).is_empty() }
