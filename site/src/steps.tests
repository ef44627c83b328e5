// Ways for the page's tests to use the map, and to read what it shows.
import shading { Vec2, round, vec2 }
import test_tabs { BrowserTab, becomes_true, css, open_blank_tab, wait }
import ./rules/kept { Kept }
import ./rules/plan { Plan }
import ./tools { Tool }

pub const faraday_stop = vec2(-32, -16)
pub const by_faraday = vec2(-26, -13.3)
pub const on_lime = vec2(1, 16)
pub const beside_lime = vec2(1, 13.3)

// Each of these changes the town.
pub table Gesture | tool: Tool | from: Vec2     | to: Vec2 {
  shift_stop      | :hand      | faraday_stop   | vec2(-29, -16)
  shift_flywheel  | :hand      | by_faraday     | on_lime
  throw_switch    | :hand      | vec2(2.2, -2)  | vec2(2.2, -2)
  throw_cable     | :hand      | vec2(-7, 0)    | vec2(-7, 0)
  draw_line       | :line      | vec2(-14, 22)  | vec2(10, 22)
  add_stop        | :stop      | on_lime        | on_lime
  add_switch      | :switch    | on_lime        | on_lime
  lay_cable       | :cable     | vec2(-19, -13) | vec2(-17.6, -5.8)
  add_flywheel    | :flywheel  | on_lime        | on_lime
  erase_line      | :erase     | on_lime        | on_lime
}

// At the usual size the canvas is 760 pixels by 560, so a span is ten pixels.
pub fn open_town(width: Int = 1032, height: Int = 560) -> BrowserTab {
  tab = open_blank_tab()
  tab.add_gpu()
  tab.resize(width, height)
  tab.visit("/")
  wait(50ms)
  tab
}

pub fn pixel_of(point: Vec2) -> (F64, F64) {
  (380.0 + F64(point.x) * 10.0, 280.0 + F64(point.y) * 10.0)
}

pub fn shows(tab: BrowserTab, point: Vec2, is_right: fn(Int, Int, Int) -> Bool) -> Bool {
  (x, y) = pixel_of(point)
  color = tab.color_at(css("canvas"), x, y)
  is_right(color.r, color.g, color.b)
}

// A flywheel's hub is a brighter blue than the ground or the river.
pub fn shows_flywheel(tab: BrowserTab, point: Vec2) -> Bool {
  shows(tab, point, (r, _, b) => b > r + 80)
}

// Each step redraws the page, and a test's GPU is slow. So it draws only when there's something to
// see.
pub fn draw(tab: BrowserTab) {
  tab.set_gpu_drawing(true)
  wait(35ms)
}

// ## The mouse

pub fn begin_mouse_drag_in_pixels(tab: BrowserTab, pixels: [(F64, F64)]) {
  for index, (x, y) in pixels {
    tab.point_at(css("canvas"), x, y)
    if index == 0 { tab.pointer_down() }
  }
}

pub fn begin_mouse_drag(tab: BrowserTab, path: [Vec2]) {
  begin_mouse_drag_in_pixels(tab, path.map(pixel_of))
}

pub fn mouse_drag(tab: BrowserTab, path: [Vec2]) {
  begin_mouse_drag(tab, path)
  tab.pointer_up()
}

pub fn click_at(tab: BrowserTab, point: Vec2) { mouse_drag(tab, [point]) }

// Chooses a tool, clicks or drags with it, and draws what came of that.
pub fn use_tool(tab: BrowserTab, tool: Str, path: [Vec2]) {
  use_tool_in_pixels(tab, tool, path.map(pixel_of))
}

pub fn use_tool_in_pixels(tab: BrowserTab, tool: Str, pixels: [(F64, F64)]) {
  tab.set_gpu_drawing(false)
  tab.click(tool)
  begin_mouse_drag_in_pixels(tab, pixels)
  tab.pointer_up()
  draw(tab)
}

// ## Fingers

// Puts a finger on any part of the page, and takes it through these pixels without lifting it.
pub fn begin_touch(tab: BrowserTab, target: Str, pixels: [(F64, F64)], finger: Int = 1) {
  tab.finger_down(target, pixels[0].0, pixels[0].1, finger: finger)
  for (x, y) in pixels[1..] { tab.finger_move(target, x, y, finger: finger) }
}

pub fn begin_finger_drag(tab: BrowserTab, path: [Vec2], finger: Int = 1) {
  begin_touch(tab, css("canvas"), path.map(pixel_of), finger: finger)
}

// Takes a finger that's already down on through these points.
pub fn slide_finger(tab: BrowserTab, path: [Vec2], finger: Int = 1) {
  for (x, y) in path.map(pixel_of) { tab.finger_move(css("canvas"), x, y, finger: finger) }
}

// ## The keyboard

// A tab's keys. `cursor` follows the page's own, which starts in the middle of the town.
pub data Keyboard { tab: BrowserTab, cursor: Vec2 = vec2(0, 0) }

// This leaves the focus on the map.
pub fn Keyboard.choose(self, tool: Str) {
  @tab.press_in(tool, "enter")
  @tab.focus(css("canvas"))
}

// Takes the cursor to the span that's nearest a point, five at a time where it can.
pub fn Keyboard.steer(edit self, to: Vec2) {
  run = to.map(round) - @cursor
  for (spans, back, on) in [(run.x, "left", "right"), (run.y, "up", "down")] {
    (count, key) = (spans.abs().round().to_int_clamped(), if spans < 0 { back } else { on })
    for _ in 0..count / 5 { @tab.press("shift+{key}") }
    for _ in 0..count % 5 { @tab.press(key) }
  }

  @cursor += run
}

pub fn Keyboard.begin_drag(edit self, path: [Vec2]) {
  @steer(path[0])
  @tab.press("space")
  for point in path[1..] { @steer(point) }
}

pub fn Keyboard.let_go(self) { @tab.press("space") }

pub fn Keyboard.begin(edit self, gesture: Gesture) {
  @choose(gesture.tool.label)
  @begin_drag([gesture.from, gesture.to])
}

pub fn Keyboard.make(edit self, gesture: Gesture) {
  @begin(gesture)
  @let_go()
}

// ## The panel

// The ledger's four figures, in hundredths of a kilowatt-hour.
pub data Figures { recovered: Int, used: Int, stored: Int, heat: Int }

pub fn figures(tab: BrowserTab) -> Figures {
  units =
    tab.texts(css("dd")).filter_map(text => text.replace(".", "").replace(" kWh", "").to_int())
  Figures { recovered: units[0], used: units[1], stored: units[2], heat: units[3] }
}

pub fn summary(tab: BrowserTab) -> Text { tab.texts(css(".meter p")).join("") }

// It has a frame for each beat, and draws nothing.
pub fn open_quick_town() -> BrowserTab {
  tab = open_town()
  tab.set_gpu_drawing(false)
  tab.set_frame_rate(10)
  tab
}

// Plays for about this long, and stops on the first beat at which the line shows this time.
pub fn play(tab: BrowserTab, about: Duration, time: Str) {
  wait(about - 500ms)
  expect not summary(tab).ends_with(" in {time}")
  expect becomes_true(1s, () => summary(tab).ends_with(" in {time}"))
}

pub fn kept_in(tab: BrowserTab) -> Kept? {
  Kept.from_text(try tab.stored(:local, "map")) else panic("the page keeps only what it can read")
}

// The whole of the map that the page has. A new limit makes it save that, whether or not it has
// saved it already.
pub fn map_in(tab: BrowserTab) -> Plan {
  for key in ["right", "left"] { tab.press_in("Hold limit", key) }
  kept_in(tab)?.plan else panic("a new limit is kept")
}
