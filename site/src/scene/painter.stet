// Draws one frame, from the ground up.
import browser
import gpu
import graphics { Frame, RenderPass }
import shading { Camera2d, Quad, Vec2, black, tanh, transparent, vec2 }
import ../rules/plan { Plan }
import ../world { World }
import ./city
import ./discs { Disc }
import ./layout
import ./movers { Movers }
import ./shapes { Shape }

const town_size = vec2(76, 46)

// Nothing that stands on a track or beside it reaches further than this from its own middle.
const margin: F32 = 2.4

pub fn paint(
  canvas: HTMLCanvasElement,
  camera: Camera2d,
  world: World,
  fixtures: gpu.Buffer<Shape>,
  discs: [Disc],
  picking_ring: List<Shape>,
  overlay: List<Shape>,
) {
  var frame = Frame.new(canvas)
  (movers, time) = (Movers.of(world), world.time)
  pixel_size = camera.size.y / F32(frame.height)
  scene = frame.render_to_texture(frame.width, frame.height, transparent, (edit pass) => {
    pass.camera = camera
    pass.fill(pixel => city.ground_at(pixel.position_2d(), time))
    pass.draw_quads(
      gpu.Buffer.of(world.scorches.values()),
      :alpha,
      scorch => Quad.square(scorch.at, city.scorch_radius),
      (pixel, scorch) => city.scorch_at(scorch, pixel.position_2d()),
    )
    paint_solids(edit pass, fixtures, pixel_size)
    pass.draw_quads(
      gpu.Buffer.of(discs),
      :alpha,
      disc => Quad.square(disc.at, disc.radius + pixel_size),
      (pixel, disc) => disc.color_at(pixel.position_2d(), pixel_size),
    )
    paint_solids(edit pass, gpu.Buffer.of(picking_ring + movers.solids + overlay), pixel_size)
    pass.draw_quads(
      gpu.Buffer.of(movers.glows),
      :add,
      glow => glow.quad(0),
      (pixel, glow) => glow.glow_at(pixel.position_2d()),
    )
  })

  // Sparks are brighter than white, and this lets them fade into it gently.
  frame.render_to_screen(
    black,
    (edit pass) => pass.fill(pixel => pixel.sample(scene, pixel.uv).rgb().map(tanh)),
  )
}

fn paint_solids(edit pass: RenderPass, solids: gpu.Buffer<Shape>, pixel_size: F32) {
  pass.draw_quads(
    solids,
    :alpha,
    shape => shape.quad(pixel_size),
    (pixel, shape) => shape.solid_at(pixel.position_2d(), pixel_size),
  )
}

// The part of the map that has to be in view, by its corners.
pub type Extent { least: Vec2, most: Vec2 }

// The town's ground and every track, with room for a flywheel at any place. So only drawing or
// erasing a line changes it, and it keeps still during a drag.
pub fn Extent.of(plan: Plan) -> Extent {
  var extent = Extent { least: town_size * -0.5, most: town_size * 0.5 }
  for place in plan.network.places() {
    for point in [plan.point_of(place), layout.flywheel_center(plan, place)] {
      extent.least = extent.least.min(point - margin)
      extent.most = extent.most.max(point + margin)
    }
  }

  extent
}

// All of the extent fits in a canvas of this size, with the origin as near the middle as can be.
pub fn camera_for(extent: Extent, width: F64, height: F64) -> Camera2d {
  aspect = F32(max(width, 1.0) / max(height, 1.0))
  needed = extent.most - extent.least
  size = needed.max(vec2(needed.y * aspect, needed.x / aspect))
  Camera2d { top_left: (size * -0.5).max(extent.most - size).min(extent.least), size }
}
