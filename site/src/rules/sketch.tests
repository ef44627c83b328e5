import shading { direction }

// The track for a stroke, even one that `track_from` would refuse for its shape.
pub fn unchecked_track(stroke: [Vec2]) -> Track? { best_attempt(stroke)?.track }

test "a shaky stroke becomes a straight line, with a post for each span" {
  stroke = List.filled_by(21, k => vec2(F32(k) + 0.3, if k % 2 == 0 { 0.4 } else { -0.6 }))
  track = track_from(stroke)
  expect not track.is_ring and track.posts.size == 21
  for number, post in track.posts { expect (post - vec2(F32(number), 0)).length() < 0.01 }

  expect (track.point_at(4.3) - vec2(4.3, 0)).length() < 0.01
  expect (track.beside(4, 1) - vec2(4, 0.3)).length() < 0.01
}

test "a stroke that comes back to its start is a ring" {
  stroke = List.filled_by(62, k => direction(F32(k) * 0.1) * 10)
  track = track_from(stroke)
  last = track.posts.size - 1
  expect track.is_ring and track.spans_between(1, last) == 2
  expect 0.9 < (track.posts[0] - track.posts[last]).length() < 1.1
  expect (track.point_at(-0.7) - track.point_at(F32(last) + 0.3)).length() < 0.01
}

test "a stroke that's too short or too long is refused" {
  expect track_from([]) fails Refusal.bad_length
  expect track_from([vec2(3, 3), vec2(3, 3)]) fails Refusal.bad_length
  expect track_from([vec2(0, 0), vec2(8, 0)]) fails Refusal.bad_length
  expect track_from([vec2(0, 0), vec2(200, 0)]) fails Refusal.bad_length
}

test "no scribble leaves a long jump between posts" (points: List<(u8, u8)>) {
  track = unchecked_track(points.map(((x, y)) => vec2(F32(x), F32(y)) / 8)) else return
  for span in 0..track.span_count() {
    expect (track.posts[span] - track.posts[(span + 1) % track.posts.size]).length() < 1.1
  }
}

test "a stroke that's open, and clear of itself when every leg bends late, is drawn just so" (
  points: [(u8, u8); 4],
) {
  stroke = points.map(((x, y)) => vec2(F32(x), F32(y)) / 6)
  plain = track_through(corners_of(stroke), false) else return
  is_open =
    (stroke[3] - stroke[0]).length() > closing_distance and not passes(stroke[..3], stroke[3])
  if is_open and doubled_spans(plain) == 0 { expect track_from(stroke) == plain }
}

test "a stroke that passes its start and then goes its own way isn't a ring" {
  square = [vec2(0, 0), vec2(20, 0), vec2(20, 20), vec2(0, 20), vec2(0, 0)]
  expect unchecked_track(square + [vec2(12, 0)])?.is_ring == true
  expect unchecked_track(square + [each(vec2(20, 20), vec2(0, -8))])?.is_ring == false
}

test "a stroke is refused if it can't be parted from itself, or is too far off to be read back" {
  expect track_from([vec2(0, 0), vec2(30, 0), vec2(0, 0)]) fails Refusal.along_itself
  far_off = [vec2(0, 1e6), vec2(30, 1e6)]
  expect unchecked_track(far_off) is not none
  expect track_from(far_off) fails Refusal.bad_length
}
