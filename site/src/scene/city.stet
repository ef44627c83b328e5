// The city at dusk, under the tracks, and the marks that wasted energy burns into it.
import shading { Rgb, Rgba, Vec2, direction, floor, fract, noise, rgb, saturate, sin, smoothstep }
import ../world { Scorch }

pub const scorch_radius: F32 = 3

pub fn ground_at(point: Vec2, time: F32) -> Rgb {
  bank = (point.x * 0.8 - point.y * 0.6 - sin(point.y * 0.13) * 6 - 5).abs() - 2
  park = smoothstep(0.72, 0.75, noise(point * 0.11 + 7))
  trees = rgb(0.007, 0.024, 0.022) * (0.6 + noise(point * 2.2) * 0.7)
  water = rgb(0.004, 0.016, 0.042) * (0.8 + noise(point * 1.5 + time * 0.4) * 0.5)
  land = blocks_at(point).mix(trees, park).mix(rgb(0.024, 0.03, 0.05), smoothstep(0.4, 0.3, bank))
  land.mix(water, smoothstep(0.1, 0, bank)) * (0.3 + smoothstep(65, 15, point.length()) * 0.8)
}

fn blocks_at(point: Vec2) -> Rgb {
  street = point.rotate(direction(0.3)) * 0.45
  within = (street.map(fract) - 0.5).abs()
  roof = smoothstep(0.44, 0.41, max(within.x, within.y))
  windows = street * 5
  lamp = smoothstep(0.955, 0.99, noise(windows.map(floor)))
    * smoothstep(0.3, 0.1, (windows.map(fract) - 0.5).length())
  rgb(0.011, 0.014, 0.028) * (1 + roof * (0.2 + noise(street.map(floor)) * 0.6))
    + rgb(0.2, 0.14, 0.06) * (lamp * roof)
}

// Black soot, with cracks that stay red while it lasts.
pub fn scorch_at(scorch: Scorch, point: Vec2) -> Rgba {
  spread = (point - scorch.at).length() / scorch_radius + noise(point * 1.7) * 0.3
  cover = smoothstep(0.75 + scorch.soot * 0.25, 0.4, spread)
  crack = smoothstep(0.08, 0, (noise(point * 2.4) - 0.5).abs())
  heat = rgb(0.7, 0.06, 0.006) * (cover * (crack + 0.08) * (scorch.soot * 0.35 + scorch.ember))
  heat.with_alpha(cover * saturate(scorch.soot * 2))
}
