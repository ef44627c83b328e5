// The slider for the hold limit. A browser moves its thumb as soon as a finger lands on it, though
// the finger may be about to scroll. So that counts only once it's a tap or a sideways drag.
import ./game
import ./rules/fleet { HoldLimit }

// By the time a finger has gone this many pixels, the browser has decided whether to scroll.
const deciding_pixels = 20.0

// A touch that may yet be a scroll: where it began, and the limit that it would set.
data Touch { x: F64, y: F64, limit: HoldLimit? = none }

pub view LimitSlider() {
  var touch: Touch? = none
  live limit = game.world.railway.fleet.limit
  live thumb: HoldLimit = @touch?.limit else @limit

  fn slide_to(chosen: HoldLimit) {
    if edit @touch is some(touch) { touch.limit = chosen } else { game.set_hold_limit(chosen) }
  }

  fn accept_touch() {
    if @touch.take()?.limit is some(chosen) { game.set_hold_limit(chosen) }
  }

  <label>
    "Stations may hold a train for {@limit} s"
    <input
      type="range"
      aria-label="Hold limit"
      min="0"
      max="8"
      value={@thumb}
      on.input={slide_to(value)}
      on.pointerdown={
        @touch = if event.touch or event.pen { Touch { x: event.x, y: event.y } } else { none }
      }
      on.pointermove={
        if @touch is some(touch)
            and (event.x - touch.x).abs() > max((event.y - touch.y).abs(), deciding_pixels) {
          accept_touch()
        }
      }
      on.pointerup={accept_touch()}
      // The browser has begun to scroll. It may move the thumb again before the finger lifts.
      on.pointercancel={if edit @touch is some(touch) { touch.limit = none }}
      on.touchend={@touch = none}
      on.touchcancel={@touch = none}
    />
  </label>
}
