// Draws one frame, from the ground up.
import browser
import gpu
import graphics { Frame, RenderPass }
import shading { Camera2d, Quad, black, tanh, transparent }
import ../world { World }
import ./city
import ./movers { Movers }
import ./shapes { Stroke }

pub fn paint(
  canvas: HTMLCanvasElement,
  camera: Camera2d,
  world: World,
  fixtures: gpu.Buffer<Stroke>,
  overlay: List<Stroke>,
) {
  var frame = Frame.new(canvas)
  (movers, time) = (Movers.of(world), world.time)
  pixel_size = camera.size.y / F32(frame.height)
  scene = frame.render_to_texture(frame.width, frame.height, transparent, (edit pass) => {
    pass.camera = camera
    pass.fill(pixel => city.ground_at(pixel.position_2d(), time))
    pass.draw_quads(
      gpu.Buffer.of(world.scorches.values()),
      :alpha,
      scorch => Quad.square(scorch.at, city.scorch_radius),
      (pixel, scorch) => city.scorch_at(scorch, pixel.position_2d()),
    )
    paint_solids(edit pass, fixtures, pixel_size)
    paint_solids(edit pass, gpu.Buffer.of(movers.solids + overlay), pixel_size)
    pass.draw_quads(
      gpu.Buffer.of(movers.glows),
      :add,
      glow => glow.quad(0),
      (pixel, glow) => glow.glow_at(pixel.position_2d()),
    )
  })

  // Sparks are brighter than white, and this lets them fade into it gently.
  frame.render_to_screen(
    black,
    (edit pass) => pass.fill(pixel => pixel.sample(scene, pixel.uv).rgb().map(tanh)),
  )
}

fn paint_solids(edit pass: RenderPass, strokes: gpu.Buffer<Stroke>, pixel_size: F32) {
  pass.draw_quads(
    strokes,
    :alpha,
    stroke => stroke.quad(pixel_size),
    (pixel, stroke) => stroke.solid_at(pixel.position_2d(), pixel_size),
  )
}

// The whole map fits in a canvas of this size, with its origin in the middle.
pub fn camera_for(width: F64, height: F64) -> Camera2d {
  aspect = F32(max(width, 1.0) / max(height, 1.0))
  size = shading.vec2(aspect, 1) * max(46, 76 / aspect)
  Camera2d { top_left: size * -0.5, size }
}
