// The lines that strokes make.
import math { tau }
import shading { Vec2, direction, vec2 }
import test_tabs { open_tab }
import ./landmarks { at_pixel }
import ./readings { is_trial_running, kept_in }
import ./rules/geometry { distance_to_segment }
import ./rules/kept { Kept }
import ./rules/plan { Plan }
import ./rules/sketch
import ./rules/track { Track }
import ./steps { Keyboard }
import ./tools

const along_itself = "A line can't run along itself."

fn drawn(stroke: [Vec2]) -> Plan {
  var plan = Plan()
  tools.apply(edit plan, :line, stroke)
  plan
}

fn refusal_of(stroke: [Vec2]) -> Text? {
  var plan = Plan()
  tools.apply(edit plan, :line, stroke) catch refusal {
    expect plan == Plan()
    return refusal.message
  }

  none
}

// How near two posts come that are more than five spans apart along the line.
fn least_gap(track: Track) -> F32 {
  var least: F32 = 100
  for later, post in track.posts {
    for earlier, other in track.posts[..later] {
      if track.spans_between(earlier, later) > 5 { least = min(least, (post - other).length()) }
    }
  }

  least
}

// Clockwise from its rightmost point, by steps of this many degrees.
fn circle(radius: F32, degrees: Int, step: Int) -> List<Vec2> {
  List.filled_by(degrees / step + 1, count => direction(F32(count * step) * tau / 360) * radius)
}

test "a V has two arms, and a stop that's dragged along one stays on it" {
  plan = drawn([at_pixel(180, 280), at_pixel(480, 280), at_pixel(180, 380)])
  track = plan.network.track(:rose)
  expect not track.is_ring and least_gap(track) > 2
  for stop in plan.stops {
    for spans in [-2, 2] {
      along = F32(stop.place.post)
      pointer = track.point_at(along) + track.heading_at(along) * F32(spans)
      expect plan.network.nearest_on(:rose, pointer).post == stop.place.post + spans
    }
  }
}

test "a Z has its three strokes apart" {
  plan = drawn([at_pixel(60, 100), at_pixel(300, 100), at_pixel(60, 200), at_pixel(300, 200)])
  expect least_gap(plan.network.track(:rose)) > 2
}

test "a stroke out and straight back is refused" {
  expect refusal_of([at_pixel(180, 480), at_pixel(480, 480), at_pixel(180, 480)]) == along_itself
}

test "a stroke out and straight back is refused, and a trial goes on" with test_tabs {
  set_time_limit(240s)
  tab = open_tab("/")
  var keys = Keyboard { tab }
  tab.click("Run a trial")
  keys.choose("Line")
  keys.begin_drag([vec2(-20, 20), vec2(10, 20), vec2(-20, 20)])
  keys.let_go()
  expect tab.is_visible(along_itself)
  expect tab.is_disabled("Undo") and kept_in(tab) is none and is_trial_running(tab)
}

test "a circle that overshoots its start is a ring" {
  expect drawn(circle(10, 384, each(1, 2, 3, 4, 6, 8, 12, 24))).network.track(:rose).is_ring
}

test "a line may cross itself and turn sharply" {
  crossed = drawn([at_pixel(400, 120), at_pixel(640, 360), at_pixel(640, 120), at_pixel(400, 360)])
  expect crossed.stop_posts(:rose) == [2, 16, 30, 44, 58, 72, 87]
  bent = drawn([at_pixel(60, 300), at_pixel(300, 300), at_pixel(300, 400), at_pixel(60, 400)])
  expect bent.stop_posts(:rose) == [2, 15, 28, 41, 54]
}

test "a kept line that runs along itself is read back unchanged" {
  var plan = Plan()
  corners = [at_pixel(180, 280), at_pixel(480, 280), at_pixel(180, 380)]
  plan.add_line(sketch.track_through(corners, false) else panic("it's long enough"))
  expect least_gap(plan.network.track(:rose)) < 0.5
  expect plan.stop_posts(:rose) == [2, 16, 31, 45, 60]
  kept = Kept { plan, limit: 3 }
  expect Kept.from_text(kept.to_text()) == kept
}

// ## Any stroke

// Whether two stretches each have three posts in a row on the other's rails.
fn hides_itself(track: Track) -> Bool {
  stretches = runs_of(5, track.posts)
  for later, stretch in stretches {
    for earlier, other in stretches[..later] {
      if track.spans_between(earlier, later) > 4
          and lies_on(stretch, other)
          and lies_on(other, stretch) {
        return true
      }
    }
  }

  false
}

fn runs_of(size: Size, posts: [Vec2]) -> List<List<Vec2>> {
  List.filled_by(posts.size - size + 1, first => posts[first..first + size])
}

// A crossing has only a post or two on the other stretch, and a sharp turn has its three bunched
// up.
fn lies_on(stretch: [Vec2], other: [Vec2]) -> Bool {
  (stretch[3] - stretch[1]).length() > 1.5 and stretch[1..4].all(post => is_on(other, post))
}

fn is_on(stretch: [Vec2], point: Vec2) -> Bool {
  runs_of(2, stretch).any(span => distance_to_segment(point, span[0], span[1]) < 0.3)
}

// Strokes in so small a patch often come back to where they've been.
type Coordinate = Int where 0 <= it <= 24

fn point_of(point: (Coordinate, Coordinate)) -> Vec2 { vec2(F32(point.0), F32(point.1)) }

test "no stroke makes a line that hides a stretch of itself" (
  points: [(Coordinate, Coordinate); 7],
  is_closed: Bool,
) {
  for count in 3..=points.size {
    var stroke = points[..count].map(point_of)
    if is_closed { stroke.push(stroke[0]) }
    if refusal_of(stroke) is none { expect not hides_itself(drawn(stroke).network.track(:rose)) }
  }
}

type Degrees = Int where 0 <= it < 360
type Arm = Int where 16 <= it <= 40
type Opening = Int where 15 <= it <= 90

test "a V that points any way is drawn, with two arms" (way: Degrees, opening: Opening, arm: Arm) {
  (left, right) = (F32(way) * tau / 360, F32(way + opening) * tau / 360)
  plan = drawn([direction(left) * F32(arm), vec2(0, 0), direction(right) * F32(arm)])
  expect not hides_itself(plan.network.track(:rose))
}

type Radius = Int where 5 <= it <= 22
type Overshoot = Int where 0 <= it <= 180

test "a circle of any size is a ring, wherever it starts and however far it overshoots" (
  radius: Radius,
  start: Degrees,
  overshoot: Overshoot,
  middle: (Coordinate, Coordinate),
) {
  stroke = circle(F32(radius), 360 + overshoot, 3)
    .map(point => point.rotate(direction(F32(start) * tau / 360)) + point_of(middle) / 12)
  track = drawn(stroke).network.track(:rose)
  expect track.is_ring and not hides_itself(track)
}

test "a turn may cross the line twice, and two may meet at their tips" {
  strokes: List<List<(Coordinate, Coordinate)>> = [
    [(17, 5), (11, 1), (20, 17), (3, 22), (1, 16), (6, 22), (22, 5)],
    [(22, 11), (17, 21), (16, 2), (8, 20), (16, 21), (19, 21), (7, 5), (22, 11)],
  ]
  for stroke in strokes {
    expect not hides_itself(drawn(stroke.map(point_of)).network.track(:rose))
  }
}
