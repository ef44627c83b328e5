// Points and straight segments. The shaders use this too.
import shading { Vec2, saturate }

// The point of a straight segment that's nearest to `point`.
pub fn nearest_on_segment(point: Vec2, from: Vec2, to: Vec2) -> Vec2 {
  run = to - from
  from + run * saturate((point - from).dot(run) / max(run.length_squared(), 1e-6))
}

pub fn distance_to_segment(point: Vec2, from: Vec2, to: Vec2) -> F32 {
  (point - nearest_on_segment(point, from, to)).length()
}
