// Measures whether a track runs along itself.
import ./geometry { distance_to_segment }
import ./track { Track }

// Two spans lie along each other if they're within this gap, at less than 25 degrees. That's let
// pass if they're near neighbors along the line, as they are in the tip of a sharp turn.
const along_gap: F32 = 0.5
const cosine_of_25_degrees: F32 = 0.9063
const tip_spans = 3

// How many times one span of a track lies along another. It runs along itself unless this is 0.
pub fn doubled_spans(track: Track) -> Int {
  spans = List.filled_by(
    track.span_count(),
    span => (track.posts[span], track.posts[(span + 1) % track.posts.size]),
  )
  var count = 0
  for index, (from, to) in spans {
    (middle, heading) = (from.mix(to, 0.5), (to - from).normalize_or_zero())
    for other, (start, end) in spans {
      if track.spans_between(index, other) > tip_spans
          and distance_to_segment(middle, start, end) < along_gap
          and heading.dot((end - start).normalize_or_zero()).abs() > cosine_of_25_degrees {
        count += 1
      }
    }
  }

  count
}
