// The shape of one line on the map. The map's unit of length is one span.
import shading { Vec2 }

pub const min_posts = 14
pub const max_posts = 160

// Posts are put about a span apart along a curve, so on a tight one they're nearer.
const longest_span: F32 = 1.1

// Much further from the origin than this, an F32 can't tell one post from the next.
const farthest: F32 = 1e6

// How far each of a line's two rails is from its middle.
const rail_offset: F32 = 0.3

// A ring has one more span, from its last post back to its first.
pub data Track { posts: List<Vec2>, is_ring: Bool } where min_posts <= posts.size <= max_posts

pub fn Track.span_count(self) -> Int {
  if @is_ring { @posts.size } else { @posts.size - 1 }
}

// Whether every post has a place on the map, and none is a jump away from the next.
pub fn Track.is_unbroken(self) -> Bool {
  for span in 0..@span_count() {
    (from, to) = (@post(span), @post(span + 1))
    if not (from.length() < farthest and (to - from).length() < longest_span) { return false }
  }

  true
}

// How many spans lie between two posts, by the shorter way round a ring.
pub fn Track.spans_between(self, a: Int, b: Int) -> Int {
  direct = (a - b).abs()
  if @is_ring { min(direct, @posts.size - direct) } else { direct }
}

fn Track.post(self, number: Int) -> Vec2 {
  @posts[if @is_ring { number.floor_mod(@posts.size) } else { number.clamp(0, @posts.size - 1) }]
}

// A point on a smooth curve along the posts. `along` counts posts, and may fall between two.
pub fn Track.point_at(self, along: F32) -> Vec2 {
  nearest = along.round().to_int_clamped(-1000, 1000)
  corner = @post(nearest)
  (enters, leaves) = (corner.mix(@post(nearest - 1), 0.5), corner.mix(@post(nearest + 1), 0.5))
  progress = along - F32(nearest) + 0.5
  enters.mix(corner, progress).mix(corner.mix(leaves, progress), progress)
}

// A unit vector along the track, toward its later posts.
pub fn Track.heading_at(self, along: F32) -> Vec2 {
  (@point_at(along + 0.25) - @point_at(along - 0.25)).normalize_or_zero()
}

// A point across the track. Facing the later posts, `side` is -1 on the left rail and 1 on the
// right.
pub fn Track.beside(self, along: F32, side: F32) -> Vec2 {
  @point_at(along) + @heading_at(along).perpendicular() * (side * rail_offset)
}
