// The page: it runs the world and draws it on each frame.
import browser
import gpu
import graphics
import ./game
import ./scene/fixtures
import ./scene/painter { camera_for }

var screen: HTMLCanvasElement? = none
var has_gpu: Bool? = none
var camera = camera_for(1.0, 1.0)

// A browser may take its GPU away, as after a long sleep, and then have none for a while.
task find_gpu {
  loop {
    @has_gpu = await gpu.start()
    if @has_gpu == true {
      await gpu.lost()
      @has_gpu = none
    }

    await sleep(2s)
  }
}

task play {
  run while @has_gpu == true and @screen is some(canvas)

  var drawn_plan = copy game.world.railway.plan
  var strokes = gpu.Buffer.of(fixtures.strokes(drawn_plan))
  var last_frame = await Window.next_frame()
  loop {
    // A hidden tab gets no frames, so the gap is limited.
    now = await Window.next_frame()
    game.pass(F32(min(now - last_frame, 100.0) / 1000.0))
    last_frame = now
    if drawn_plan != game.world.railway.plan {
      drawn_plan = game.world.railway.plan
      strokes = gpu.Buffer.of(fixtures.strokes(drawn_plan))
    }

    graphics.resize_to_display(canvas)
    @camera = camera_for(F64(canvas.width), F64(canvas.height))
    painter.paint(canvas, @camera, game.world, strokes, [])
  }
}

view Page() {
  <main class="dark">
    <div class="map">
      <canvas
        role="img"
        aria-label="A metro map at dusk. Sparks run from braking trains to those that are pulling away."
        on.mount={@screen = element}
      ></canvas>
      if @has_gpu == false { <p class="alert">"This page needs WebGPU."</p> }
    </div>
  </main>
}
