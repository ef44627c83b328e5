// What the page shows, and what the tools take, where one line lies over another.
import shading { Vec2, srgb, vec2 }
import test_tabs { BrowserTab, css }
import ./scene/tinting { Tint }
import ./rules/town
import ./steps { use_tool_in_pixels, draw, map_in, open_town }

with test_tabs

// Violet hides the bottom of the Lime ring.
fn open_town_with_violet() -> BrowserTab {
  tab = open_town()
  use_tool_in_pixels(tab, "Line", [(160.0, 440.0), (600.0, 440.0)])
  tab
}

// ## Tools

test "where Azure passes over Rose, Erase takes Azure, by pointer or keyboard" {
  set_time_limit(240s)
  tab = open_town()
  if each(true, false) {
    use_tool_in_pixels(tab, "Erase", [(360.0, 260.0)])
    tab.set_gpu_drawing(false)
  } else {
    tab.set_gpu_drawing(false)
    tab.click("Erase")
    tab.focus(css("canvas"))
    for key in ["left", "left", "up", "up", "enter"] { tab.press(key) }
  }

  left = map_in(tab)
  expect left.network.tracks.keys() == [:rose, :lime] and left.network.cables.is_empty()
  expect tab.count(css(".name")) == 14
  tab.click("Undo")
  expect map_in(tab) == town.first_plan()
}

test "Shift drags Gasworks, and not Amber Quay from under it" {
  set_time_limit(240s)
  tab = open_town_with_violet()
  var moved = map_in(tab)
  gasworks = moved.stops.find_where(stop => stop.name == "Gasworks") else panic("it's Violet's")
  moved.move_stop(gasworks, moved.stops[gasworks].place.post + 3)
  use_tool_in_pixels(tab, "Shift", [(313.0, 440.0), (343.0, 440.0)])
  expect map_in(tab) == moved
}

// ## Tints

// The tint that's most like this pixel, which a passing glow may have brightened.
fn tint_at(tab: BrowserTab, x: F64, y: F64) -> Tint {
  seen = tab.color_at(css("canvas"), x, y)
  Tint.all.min_by(tint => {
    hex = Int(tint.hex)
    (seen.r - (hex >> 16)).abs()
      + (seen.g - ((hex >> 8) & 255)).abs()
      + (seen.b - (hex & 255)).abs()
  }) else panic("there are tints")
}

fn tints_of_violet(tab: BrowserTab) -> Set<Tint> {
  Set.of([200.0, 225.0, 285.0, 395.0, 410.0, 425.0, 490.0, 560.0].map(x => tint_at(tab, x, 446.0)))
}

test "a line with no switch has one tint from end to end, though it lies over another" {
  set_time_limit(240s)
  tab = open_town_with_violet()
  use_tool_in_pixels(tab, "Cable", [(160.0, 440.0), (120.0, 400.0)])
  by_volta = tint_at(tab, 55.0, 465.0)
  expect tints_of_violet(tab) == Set.of([by_volta])
  tab.reload()
  draw(tab)
  expect tints_of_violet(tab) == Set.of([by_volta])
  use_tool_in_pixels(tab, "Shift", [(140.0, 420.0)])
  expect tints_of_violet(tab).size == 1 and not tints_of_violet(tab).has(tint_at(tab, 55.0, 465.0))
}
