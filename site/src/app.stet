// The page: it runs the world and draws it on each frame.
import browser
import gpu
import graphics
import shading { Vec2, vec2 }
import widgets/toasts
import ./cursor
import ./game
import ./labels { Labels }
import ./panel { Panel }
import ./scene/discs { discs_for }
import ./scene/fixtures
import ./scene/guides
import ./scene/painter { Extent, camera_for }
import ./scene/shapes { Shape }
import ./trials

var screen: HTMLCanvasElement? = none
var has_gpu: Bool? = none
var camera = camera_for(Extent.of(game.world.railway.plan), 1.0, 1.0)
live discs = if trials.on_the_map is some(report) { discs_for(report) } else { [] }

// A browser may take its GPU away, as after a long sleep, and then have none for a while.
task find_gpu {
  loop {
    @has_gpu = await gpu.start()
    if @has_gpu == true {
      await gpu.lost()
      @has_gpu = none
    }

    await sleep(2s)
  }
}

task play {
  run while @has_gpu == true and @screen is some(canvas)

  var drawn_plan = copy game.world.railway.plan
  var built = gpu.Buffer.of(fixtures.shapes_of(drawn_plan))
  var extent = Extent.of(drawn_plan)
  var last_frame = await Window.next_frame()
  loop {
    // A hidden tab gets no frames, so the gap is limited.
    now = await Window.next_frame()
    game.pass(F32(min(now - last_frame, 100.0) / 1000.0))
    last_frame = now
    if drawn_plan != game.world.railway.plan {
      drawn_plan = game.world.railway.plan
      built = gpu.Buffer.of(fixtures.shapes_of(drawn_plan))
      extent = Extent.of(drawn_plan)
    }

    graphics.resize_to_display(canvas)
    @camera = camera_for(extent, F64(canvas.width), F64(canvas.height))
    picked = if trials.picked_out is some(stop) {
      guides.picking_ring(game.world.railway.plan, stop.place)
    } else {
      []
    }

    painter.paint(canvas, @camera, game.world, built, @discs, picked, pointer_guides())
  }
}

fn pointer_guides() -> List<Shape> {
  var all = List<Shape>()
  if game.drag is some(drag) { all = guides.drag_trail(drag.before, drag.tool, drag.path) }
  if cursor.is_shown { all += guides.cursor_ring(cursor.at) }
  all
}

fn map_point(event: PointerEvent) -> Vec2 {
  across = vec2(F32(event.x / max(event.width, 1.0)), F32(event.y / max(event.height, 1.0)))
  @camera.top_left + across.map(shading.saturate) * @camera.size
}

view Page() {
  <main class="dark">
    <div class="map">
      <canvas
        role="application"
        tabindex="0"
        aria-describedby="keys"
        aria-label="A metro map at dusk. Sparks run from braking trains to those that are pulling away."
        on.mount={@screen = element}
        on.keydown={cursor.hear(event, @camera)}
        on.keyup={if event.key == "Tab" { cursor.show() }}
        on.blur={cursor.put_away()}
        on.pointerdown={
          cursor.put_away()
          if event.button == 0 { game.press(event.id, map_point(event)) }
        }
        on.pointermove={game.move(event.id, map_point(event))}
        on.pointerup={game.lift(event.id)}
        on.pointercancel={game.cancel(event.id)}
      ></canvas>
      if @has_gpu == true { <Labels camera={@camera}/> }
      if @has_gpu == false { <p class="alert">"This page needs WebGPU."</p> }
    </div>
    <Panel/>
    <toasts.ToastList/>
  </main>
}
