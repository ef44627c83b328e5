// What the page's tests do to it, by mouse, finger and keyboard.
import shading { Vec2, round, vec2 }
import test_tabs { BrowserTab, becomes_true, css, open_blank_tab, wait }
import ./landmarks { Gesture, pixel_of }
import ./readings { figures, kept_in, summary }
import ./rules/plan { Plan }

// ## Opening and playing

pub fn open_town(width: Int = 1032, height: Int = 560) -> BrowserTab {
  tab = open_blank_tab()
  tab.add_gpu()
  tab.resize(width, height)
  tab.visit("/")
  wait(50ms)
  tab
}

// The clock moves only in a wait, so no train adds to the ledger while the figures are compared.
pub fn open_charged_town() -> BrowserTab {
  tab = open_town()
  tab.set_gpu_drawing(false)
  expect figures(tab).stored > 0 and tab.count(css(".hold")) == 3
  tab
}

// It has a frame for each beat, and draws nothing.
pub fn open_quick_town() -> BrowserTab {
  tab = open_town()
  tab.set_gpu_drawing(false)
  tab.set_frame_rate(10)
  tab
}

// Plays for about this long, and stops on the first beat at which the line shows this time.
pub fn play(tab: BrowserTab, about: Duration, time: Str) {
  wait(about - 500ms)
  expect not summary(tab).ends_with(" in {time}")
  expect becomes_true(1s, () => summary(tab).ends_with(" in {time}"))
}

// Each step redraws the page, and a test's GPU is slow. So it draws only when there's something to
// see.
pub fn draw(tab: BrowserTab) {
  tab.set_gpu_drawing(true)
  wait(35ms)
}

pub fn resize(tab: BrowserTab, width: Int, height: Int) {
  tab.resize(width, height)
  draw(tab)
}

// ## The mouse

pub fn move_mouse(tab: BrowserTab, point: Vec2) {
  (x, y) = pixel_of(point)
  tab.point_at(css("canvas"), x, y)
}

pub fn begin_mouse_drag_in_pixels(tab: BrowserTab, pixels: [(F64, F64)]) {
  for index, (x, y) in pixels {
    tab.point_at(css("canvas"), x, y)
    if index == 0 { tab.pointer_down() }
  }
}

pub fn begin_mouse_drag(tab: BrowserTab, path: [Vec2]) {
  begin_mouse_drag_in_pixels(tab, path.map(pixel_of))
}

pub fn mouse_drag(tab: BrowserTab, path: [Vec2]) {
  begin_mouse_drag(tab, path)
  tab.pointer_up()
}

pub fn click_at(tab: BrowserTab, point: Vec2) { mouse_drag(tab, [point]) }

// Chooses a tool, clicks or drags with it, and draws what came of that.
pub fn use_tool(tab: BrowserTab, tool: Str, path: [Vec2]) {
  use_tool_in_pixels(tab, tool, path.map(pixel_of))
}

pub fn use_tool_in_pixels(tab: BrowserTab, tool: Str, pixels: [(F64, F64)]) {
  tab.set_gpu_drawing(false)
  tab.click(tool)
  begin_mouse_drag_in_pixels(tab, pixels)
  tab.pointer_up()
  draw(tab)
}

// ## Fingers

// Puts a finger on any part of the page, and takes it through these pixels without lifting it.
pub fn begin_touch(tab: BrowserTab, target: Str, pixels: [(F64, F64)], finger: Int = 1) {
  tab.finger_down(target, pixels[0].0, pixels[0].1, finger: finger)
  for (x, y) in pixels[1..] { tab.finger_move(target, x, y, finger: finger) }
}

pub fn begin_finger_drag(tab: BrowserTab, path: [Vec2], finger: Int = 1) {
  begin_touch(tab, css("canvas"), path.map(pixel_of), finger: finger)
}

// Takes a finger that's already down on through these points.
pub fn slide_finger(tab: BrowserTab, path: [Vec2], finger: Int = 1) {
  for (x, y) in path.map(pixel_of) { tab.finger_move(css("canvas"), x, y, finger: finger) }
}

// ## The keyboard

// A tab's keys. `cursor` follows the page's own, which starts in the middle of the town.
pub data Keyboard { tab: BrowserTab, cursor: Vec2 = vec2(0, 0) }

// This leaves the focus on the map.
pub fn Keyboard.choose(self, tool: Str) {
  @tab.press_in(tool, "enter")
  @tab.focus(css("canvas"))
}

// Takes the cursor to the span that's nearest a point, five at a time where it can.
pub fn Keyboard.steer(edit self, to: Vec2) {
  run = to.map(round) - @cursor
  for (spans, back, on) in [(run.x, "left", "right"), (run.y, "up", "down")] {
    (count, key) = (spans.abs().round().to_int_clamped(), if spans < 0 { back } else { on })
    for _ in 0..count / 5 { @tab.press("shift+{key}") }
    for _ in 0..count % 5 { @tab.press(key) }
  }

  @cursor += run
}

pub fn Keyboard.begin_drag(edit self, path: [Vec2]) {
  @steer(path[0])
  @tab.press("space")
  for point in path[1..] { @steer(point) }
}

pub fn Keyboard.let_go(self) { @tab.press("space") }

pub fn Keyboard.begin(edit self, gesture: Gesture) {
  @choose(gesture.tool.label)
  @begin_drag([gesture.from, gesture.to])
}

pub fn Keyboard.make(edit self, gesture: Gesture) {
  @begin(gesture)
  @let_go()
}

// ## The panel

// Moves the limit up and back, which has the page save its whole map, even one that it wrongly
// hadn't. That also takes the focus and cancels a trial. To look without touching, use `kept_in`.
pub fn save_and_read_map(tab: BrowserTab) -> Plan {
  for key in ["right", "left"] { tab.press_in("Hold limit", key) }
  kept_in(tab)?.plan else panic("a new limit is kept")
}
