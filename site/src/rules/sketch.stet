// Turns a freehand stroke into a track in the style of a transit map: straight runs in eight
// directions, with rounded corners.
import shading { Vec2, round, saturate, sign, vec2 }
import ./track { Track, max_posts, min_posts }

// Corners snap to a grid of this size.
const grid: F32 = 2

// A wobble smaller than this is taken for an unsteady hand.
const wobble: F32 = 1.8

// A stroke that ends this near its start makes a ring.
const closing_distance: F32 = 3.5

// Returns none if the stroke is too short or too long for a line.
pub fn track_from(stroke: [Vec2]) -> Track? {
  if stroke.size < 2 { return none }
  var corners = simplified(stroke).map(point => (point / grid).map(round) * grid)
  is_ring = corners.size > 3 and (stroke[0] - stroke[stroke.size - 1]).length() < closing_distance
  if is_ring { corners[corners.size - 1] = corners[0] }
  track_through(corners, is_ring)
}

// A ring's last corner has to be the same as its first.
pub fn track_through(corners: [Vec2], is_ring: Bool) -> Track? {
  angular = with_elbows(corners)

  // Rounding the corners only shortens a path a little, so a hopeless one is refused beforehand.
  rough_spans = spans_in(angular)
  if not (min_posts <= rough_spans <= 2 * max_posts) { return none }

  var path = evenly_spaced(angular, rough_spans * 2)
  for _ in 0..10 { path = softened(path, is_ring) }

  spans = spans_in(path)
  if not (min_posts <= spans < max_posts) { return none }
  var posts = evenly_spaced(path, spans)
  if is_ring { posts.truncate(spans) }
  Track { posts, is_ring }
}

// The point of a straight segment that's nearest to `point`.
pub fn nearest_on_segment(point: Vec2, from: Vec2, to: Vec2) -> Vec2 {
  run = to - from
  from + run * saturate((point - from).dot(run) / max(run.length_squared(), 1e-6))
}

// Keeps only the points at which a stroke really turns, by the method of Douglas and Peucker.
fn simplified(stroke: [Vec2]) -> List<Vec2> {
  (first, last) = (stroke[0], stroke[stroke.size - 1])
  var turn = 0, widest = wobble
  for index, point in stroke {
    swing = (point - nearest_on_segment(point, first, last)).length()
    if swing > widest { (turn, widest) = (index, swing) }
  }

  if turn == 0 { return [first, last] }
  var corners = simplified(stroke[..turn + 1])
  corners.extend(simplified(stroke[turn..])[1..])
  corners
}

// Goes from each corner to the next by a level or upright run, and then a diagonal one.
fn with_elbows(corners: [Vec2]) -> List<Vec2> {
  var path = List<Vec2>()
  for index, corner in corners {
    if index > 0 {
      run = corner - corners[index - 1]
      path.push(corner - vec2(sign(run.x), sign(run.y)) * min(run.x.abs(), run.y.abs()))
    }

    path.push(corner)
  }

  path
}

fn length_of(path: [Vec2]) -> F32 {
  var length: F32 = 0
  for index in 1..path.size { length += (path[index] - path[index - 1]).length() }
  length
}

fn spans_in(path: [Vec2]) -> Int { length_of(path).round().to_int_clamped() }

// The points that divide a path into this many equal parts, with both of its ends.
fn evenly_spaced(path: [Vec2], parts: Int) -> List<Vec2> {
  spacing = length_of(path) / F32(parts)
  var points = List<Vec2>(), passed: F32 = 0
  for index in 1..path.size {
    (from, to) = (path[index - 1], path[index])
    length = (to - from).length()
    while points.size < parts and F32(points.size) * spacing < passed + length {
      points.push(from.mix(to, (F32(points.size) * spacing - passed) / length))
    }

    passed += length
  }

  points.push(path[path.size - 1])
  points
}

// Moves each point toward its neighbors. The ends stay where they are, unless they meet in a ring.
fn softened(path: [Vec2], is_ring: Bool) -> List<Vec2> {
  last = path.size - 1
  List.filled_by(path.size, index => {
    if 0 < index < last { return (path[index - 1] + path[index] + path[index + 1]) / 3 }
    if is_ring { (path[last - 1] + path[0] + path[1]) / 3 } else { path[index] }
  })
}
