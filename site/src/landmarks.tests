// Places in the town, and gestures on it, for the tests to name. Points are in spans.
import shading { Vec2, vec2 }
import ./rules/plan { Plan }
import ./rules/samples { rose }
import ./rules/town
import ./tools { Tool }

pub const faraday_stop = vec2(-32, -16)
pub const past_faraday = vec2(-29, -16)
pub const dynamo_stop = vec2(6, -2)
pub const past_dynamo = vec2(9, -2)
pub const copper_row = vec2(-19, -13)
pub const watt_wharf = vec2(-17.6, -5.8)

// This is Rose's, between Joule Park and Dynamo. It's open at first.
pub const red_switch = vec2(2.2, -2)

// The town once that switch is closed.
pub fn joined_town() -> Plan {
  var plan = town.first_plan()
  plan.throw_switch(rose(41))
  plan
}

// These are bare track.
pub const on_rose = vec2(-24, -16)
pub const on_azure = vec2(22, -18)
pub const on_lime = vec2(1, 16)

// Where the town's flywheel stands, and where one does that's put at `on_lime` or `red_switch`.
pub const by_faraday = vec2(-26, -13.3)
pub const beside_lime = vec2(1, 13.3)
pub const beside_red_switch = vec2(1.8, 0.7)

// Nothing is within reach of these. The second is a stroke, for a line with two stops.
pub const park = vec2(-26.5, -8)
pub const below_town = [vec2(-14, 22), vec2(10, 22)]

// Each of these changes the town.
pub table Gesture | tool: Tool | from: Vec2    | to: Vec2 {
  shift_stop      | :hand      | faraday_stop  | past_faraday
  shift_flywheel  | :hand      | by_faraday    | on_lime
  throw_switch    | :hand      | red_switch    | red_switch
  throw_cable     | :hand      | vec2(-7, 0)   | vec2(-7, 0)
  draw_line       | :line      | below_town[0] | below_town[1]
  add_stop        | :stop      | on_lime       | on_lime
  add_switch      | :switch    | on_lime       | on_lime
  lay_cable       | :cable     | copper_row    | watt_wharf
  add_flywheel    | :flywheel  | on_lime       | on_lime
  erase_line      | :erase     | on_lime       | on_lime
}

// In a window of 1032 by 560 the map is 760 pixels by 560, so a span is ten pixels. These two go
// from a point to its pixel, counted from the map's top left corner, and back.
pub fn pixel_of(point: Vec2) -> (F64, F64) {
  (380.0 + F64(point.x) * 10.0, 280.0 + F64(point.y) * 10.0)
}

pub fn at_pixel(x: Int, y: Int) -> Vec2 { vec2(F32(x - 380), F32(y - 280)) / 10 }
