// What the page shows, and what the tools take, where one line lies over another.
import test_tabs { BrowserTab, css }
import ./landmarks { at_pixel }
import ./readings { color_at }
import ./rules/town
import ./scene/tinting { Tint }
import ./steps { draw, open_town, save_and_read_map, use_tool }

with test_tabs

// Violet hides the bottom of the Lime ring.
fn open_town_with_violet() -> BrowserTab {
  tab = open_town()
  use_tool(tab, "Line", [at_pixel(160, 440), at_pixel(600, 440)])
  tab
}

// ## Tools

test "where Azure passes over Rose, Erase takes Azure, by pointer or keyboard" {
  set_time_limit(240s)
  tab = open_town()
  if each(true, false) {
    use_tool(tab, "Erase", [at_pixel(360, 260)])
    tab.set_gpu_drawing(false)
  } else {
    tab.set_gpu_drawing(false)
    tab.click("Erase")
    tab.focus(css("canvas"))
    for key in ["left", "left", "up", "up", "enter"] { tab.press(key) }
  }

  left = save_and_read_map(tab)
  expect left.network.tracks.keys() == [:rose, :lime] and left.network.cables.is_empty()
  expect tab.count(css(".name")) == 14
  tab.click("Undo")
  expect save_and_read_map(tab) == town.first_plan()
}

test "Shift drags Gasworks, and not Amber Quay from under it" {
  set_time_limit(240s)
  tab = open_town_with_violet()
  var moved = save_and_read_map(tab)
  gasworks = moved.stops.find_where(stop => stop.name == "Gasworks") else panic("it's Violet's")
  moved.move_stop(gasworks, moved.stops[gasworks].place.post + 3)
  use_tool(tab, "Shift", [at_pixel(313, 440), at_pixel(343, 440)])
  expect save_and_read_map(tab) == moved
}

// ## Tints

// The tint that's most like this pixel, which a passing glow may have brightened.
fn tint_at(tab: BrowserTab, x: Int, y: Int) -> Tint {
  seen = color_at(tab, at_pixel(x, y))
  Tint.all.min_by(tint => {
    hex = Int(tint.hex)
    (seen.r - (hex >> 16)).abs()
      + (seen.g - ((hex >> 8) & 255)).abs()
      + (seen.b - (hex & 255)).abs()
  }) else panic("there are tints")
}

fn tints_of_violet(tab: BrowserTab) -> Set<Tint> {
  Set.of([200, 225, 285, 395, 410, 425, 490, 560].map(x => tint_at(tab, x, 446)))
}

test "a line with no switch has one tint from end to end, though it lies over another" {
  set_time_limit(240s)
  tab = open_town_with_violet()
  use_tool(tab, "Cable", [at_pixel(160, 440), at_pixel(120, 400)])
  by_volta = tint_at(tab, 55, 465)
  expect tints_of_violet(tab) == Set.of([by_volta])
  tab.reload()
  draw(tab)
  expect tints_of_violet(tab) == Set.of([by_volta])
  use_tool(tab, "Shift", [at_pixel(140, 420)])
  expect tints_of_violet(tab).size == 1 and not tints_of_violet(tab).has(tint_at(tab, 55, 465))
}
