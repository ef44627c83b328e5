// A pointer for the keyboard. It presses, moves and lets go just as a mouse does.
import shading { Camera2d, Vec2, vec2 }
import ./game

// No browser gives a pointer this id.
const id = -2

// With Shift held, an arrow key goes this many spans in place of one.
const stride: F32 = 5

pub var at = vec2(0, 0)
pub var is_shown = false

pub fn show() { @is_shown = true }

// A drag is taken back if the map loses the focus, or a real pointer takes over.
pub fn put_away() {
  @is_shown = false
  game.cancel(id)
}

pub fn hear(event: KeyEvent, camera: Camera2d) {
  if event.ctrl or event.alt or event.meta { return }
  spans = if event.shift { stride } else { 1 }
  match event.key {
    "ArrowLeft" => step(vec2(-spans, 0), camera)
    "ArrowRight" => step(vec2(spans, 0), camera)
    "ArrowUp" => step(vec2(0, -spans), camera)
    "ArrowDown" => step(vec2(0, spans), camera)
    "Enter" | " " => if not event.repeat { press(is_click: event.key == "Enter") }
    "Escape" => game.cancel(id)
    else => return
  }

  event.prevent_default()
  show()
}

fn step(by: Vec2, camera: Camera2d) {
  @at = (@at + by).max(camera.top_left).min(camera.top_left + camera.size)
  game.move(id, @at)
}

fn press(is_click: Bool) {
  if game.drag?.pointer == id { return game.lift(id) }
  game.press(id, @at)
  if is_click { game.lift(id) }
}
