// Nearly everything on the map is a stroke with round ends, painted solid or as a glow.
import shading { Quad, Rgb, Rgba, Vec2, saturate }
import ../rules/sketch { nearest_on_segment }

pub data Stroke { from: Vec2, to: Vec2, radius: F32, color: Rgb }

pub fn stroke(from: Vec2, to: Vec2, radius: F32, color: Rgb) -> Stroke {
  Stroke { from, to, radius, color }
}

pub fn disc(at: Vec2, radius: F32, color: Rgb) -> Stroke { stroke(at, at, radius, color) }

pub fn Stroke.quad(self, margin: F32) -> Quad {
  Quad.square(@from.mix(@to, 0.5), (@to - @from).length() / 2 + @radius + margin)
}

fn Stroke.distance(self, point: Vec2) -> F32 {
  (point - nearest_on_segment(point, @from, @to)).length()
}

pub fn Stroke.covers(self, point: Vec2) -> Bool { @distance(point) < @radius }

pub fn Stroke.solid_at(self, point: Vec2, pixel_size: F32) -> Rgba {
  @color.with_alpha(saturate((@radius - @distance(point)) / pixel_size + 0.5))
}

pub fn Stroke.glow_at(self, point: Vec2) -> Rgba {
  nearness = saturate(1 - @distance(point) / @radius)
  @color.with_alpha(nearness.powi(3) * 0.05 + nearness.powi(18) * 0.95)
}
