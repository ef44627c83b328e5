// Turns a freehand stroke into a track in the style of a transit map: straight runs in eight
// directions, with rounded corners.
import shading { Vec2, round, sign, vec2 }
import ./doubling { doubled_spans }
import ./geometry { distance_to_segment }
import ./plan { Refusal }
import ./track { Track, max_posts, min_posts }

// Corners snap to a grid of this size.
const grid: F32 = 2

// A wobble smaller than this is taken for an unsteady hand.
const wobble: F32 = 1.8

// A stroke that ends this near its start makes a ring.
const closing_distance: F32 = 3.5

// From one corner to the next is a level or upright run and a diagonal one. The diagonal may come
// last, first or at both ends, and this is the share of it that comes first.
table Bend | lead: F32 {
  late     | 0
  early    | 1
  both     | 0.5
}

// The best that could be made of a stroke, and how much of it still lies along itself.
data Attempt { track: Track, doubled: Int }

// This gives only a track that's fit for a new line, and that could be read back after a reload.
pub fn track_from(stroke: [Vec2]) -> Track {
  Attempt { track, doubled } = best_attempt(stroke) else fail Refusal.bad_length
  if not track.is_unbroken() { fail Refusal.bad_length }
  if doubled > 0 { fail Refusal.along_itself }
  track
}

// Returns none if the stroke is too short or too long for a line.
fn best_attempt(stroke: [Vec2]) -> Attempt? {
  if stroke.size < 2 { return none }
  if ring_corners(stroke) is some(corners) { return parted(corners, true) }
  parted(corners_of(stroke), false)
}

// Every leg bends late. A ring's last corner has to be the same as its first.
pub fn track_through(corners: [Vec2], is_ring: Bool) -> Track? {
  rounded(with_elbows(corners, List.filled(corners.size, Bend.late)), is_ring)
}

fn corners_of(stroke: [Vec2]) -> List<Vec2> { simplified(stroke).map(on_grid) }

fn on_grid(point: Vec2) -> Vec2 { (point / grid).map(round) * grid }

// This is none unless the stroke makes a ring.
fn ring_corners(stroke: [Vec2]) -> List<Vec2>? {
  is_closed = (stroke[0] - stroke[stroke.size - 1]).length() < closing_distance
  var corners = if is_closed {
    corners_of(stroke)
  } else {
    corners_of(try without_overshoot(stroke))
  }

  if corners.size <= 3 { return none }
  corners[corners.size - 1] = corners[0]
  corners
}

// The stroke as far as it last passes its start, if from there on it only goes over itself again.
fn without_overshoot(stroke: [Vec2]) -> List<Vec2>? {
  var back = stroke.size - 1
  while back > 1 and not passes(stroke[back - 1..back + 1], stroke[0]) { back -= 1 }
  lap = stroke[..back] + [stroke[0]]
  is_retraced = evenly_spaced([stroke[0]] + stroke[back..], 32).all(point => passes(lap, point))
  if is_retraced { lap } else { none }
}

// Whether a path comes within a wobble of a point.
fn passes(path: [Vec2], point: Vec2) -> Bool {
  for index in 1..path.size {
    if distance_to_segment(point, path[index - 1], path[index]) < wobble { return true }
  }

  false
}

// Each leg bends late, unless bending it another way leaves less of the track along itself.
fn parted(corners: [Vec2], is_ring: Bool) -> Attempt? {
  var bends = List.filled(corners.size, Bend.late), best = try track_through(corners, is_ring)
  var least = doubled_spans(best)
  while least > 0 {
    before = least
    for leg in 1..corners.size {
      for bend in Bend.all {
        if bend == bends[leg] { continue }
        var tried = copy bends
        tried[leg] = bend
        track = rounded(with_elbows(corners, tried), is_ring) else continue
        doubled = doubled_spans(track)
        if doubled < least { (bends, best, least) = (tried, track, doubled) }
      }
    }

    if least == before { break }
  }

  Attempt { track: best, doubled: least }
}

fn rounded(angular: [Vec2], is_ring: Bool) -> Track? {
  // Rounding the corners only shortens a path a little, so a hopeless one is refused beforehand.
  rough_spans = spans_in(angular)
  if not (min_posts <= rough_spans <= 2 * max_posts) { return none }

  var path = evenly_spaced(angular, rough_spans * 2)
  for _ in 0..10 { path = softened(path, is_ring) }

  spans = spans_in(path)
  if not (min_posts <= spans < max_posts) { return none }
  var posts = evenly_spaced(path, spans)
  if is_ring { posts.truncate(spans) }
  Track { posts, is_ring }
}

// Keeps only the points at which a stroke really turns, by the method of Douglas and Peucker.
fn simplified(stroke: [Vec2]) -> List<Vec2> {
  (first, last) = (stroke[0], stroke[stroke.size - 1])
  var turn = 0, widest = wobble
  for index, point in stroke {
    swing = distance_to_segment(point, first, last)
    if swing > widest { (turn, widest) = (index, swing) }
  }

  if turn == 0 { return [first, last] }
  var corners = simplified(stroke[..turn + 1])
  corners.extend(simplified(stroke[turn..])[1..])
  corners
}

// Each corner has the bend of the leg that leads to it.
fn with_elbows(corners: [Vec2], bends: [Bend]) -> List<Vec2> {
  var path = List<Vec2>()
  for index, corner in corners {
    if index > 0 {
      run = corner - corners[index - 1]
      diagonal = vec2(sign(run.x), sign(run.y)) * min(run.x.abs(), run.y.abs())
      lead = on_grid(diagonal * bends[index].lead)
      path.extend([corners[index - 1] + lead, corner - (diagonal - lead)])
    }

    path.push(corner)
  }

  path
}

fn length_of(path: [Vec2]) -> F32 {
  var length: F32 = 0
  for index in 1..path.size { length += (path[index] - path[index - 1]).length() }
  length
}

fn spans_in(path: [Vec2]) -> Int { length_of(path).round().to_int_clamped() }

// The points that divide a path into this many equal parts, with both of its ends.
fn evenly_spaced(path: [Vec2], parts: Int) -> List<Vec2> {
  spacing = length_of(path) / F32(parts)
  var points = List<Vec2>(), passed: F32 = 0
  for index in 1..path.size {
    (from, to) = (path[index - 1], path[index])
    length = (to - from).length()
    while points.size < parts and F32(points.size) * spacing < passed + length {
      points.push(from.mix(to, (F32(points.size) * spacing - passed) / length))
    }

    passed += length
  }

  points.push(path[path.size - 1])
  points
}

// Moves each point toward its neighbors. The ends stay where they are, unless they meet in a ring.
fn softened(path: [Vec2], is_ring: Bool) -> List<Vec2> {
  last = path.size - 1
  List.filled_by(path.size, index => {
    if 0 < index < last { return (path[index - 1] + path[index] + path[index + 1]) / 3 }
    if is_ring { (path[last - 1] + path[0] + path[1]) / 3 } else { path[index] }
  })
}
