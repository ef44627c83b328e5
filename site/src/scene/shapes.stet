// Nearly everything on the map is one shape: a bar with round ends, painted solid or as a glow.
import math { tau }
import shading { Quad, Rgb, Rgba, Vec2, direction, saturate }
import ../rules/geometry { distance_to_segment }

// An arc is a thin line, with this many straight pieces to a whole circle.
const arc_half_width: F32 = 0.11
const arc_pieces = 36

pub data Shape { from: Vec2, to: Vec2, radius: F32, color: Rgb }

pub fn bar(from: Vec2, to: Vec2, radius: F32, color: Rgb) -> Shape {
  Shape { from, to, radius, color }
}

pub fn disc(at: Vec2, radius: F32, color: Rgb) -> Shape { bar(at, at, radius, color) }

// An arc runs clockwise from the top, for this share of a circle.
pub fn add_arc(edit all: List<Shape>, at: Vec2, radius: F32, share: F32, color: Rgb) {
  for piece in 0..(share * arc_pieces).ceil().to_int_clamped(0, arc_pieces) {
    angle = F32(piece - arc_pieces / 4) * tau / arc_pieces
    (from, to) = (direction(angle), direction(angle + tau / arc_pieces))
    all.push(bar(at + from * radius, at + to * radius, arc_half_width, color))
  }
}

pub fn ring(at: Vec2, radius: F32, color: Rgb) -> List<Shape> {
  var all = List<Shape>()
  add_arc(edit all, at, radius, 1, color)
  all
}

pub fn Shape.quad(self, margin: F32) -> Quad {
  Quad.square(@from.mix(@to, 0.5), (@to - @from).length() / 2 + @radius + margin)
}

pub fn Shape.covers(self, point: Vec2) -> Bool { distance_to_segment(point, @from, @to) < @radius }

pub fn Shape.solid_at(self, point: Vec2, pixel_size: F32) -> Rgba {
  @color.with_alpha(saturate((@radius - distance_to_segment(point, @from, @to)) / pixel_size + 0.5))
}

pub fn Shape.glow_at(self, point: Vec2) -> Rgba {
  nearness = saturate(1 - distance_to_segment(point, @from, @to) / @radius)
  @color.with_alpha(nearness.powi(3) * 0.05 + nearness.powi(18) * 0.95)
}
