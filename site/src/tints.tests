// The sections' tints, as the page shows them.
import shading { vec2 }
import test_tabs { BrowserTab }
import ./landmarks { copper_row, watt_wharf }
import ./readings { color_at }
import ./steps { open_town, use_tool }

with test_tabs

// How far apart the bands by Faraday and by Watt Wharf are, in their most different channel. The
// glow of a train or a spark adds a little to it.
fn tint_gap(tab: BrowserTab) -> Int {
  (a, b) = (color_at(tab, vec2(-34.7, -16)), color_at(tab, vec2(-18.7, -2)))
  max((a.r - b.r).abs(), max((a.g - b.g).abs(), (a.b - b.b).abs()))
}

test "Faraday and Watt Wharf share a tint only while a closed cable joins them" {
  set_time_limit(120s)
  tab = open_town()
  expect tint_gap(tab) > 50
  use_tool(tab, "Cable", [copper_row, watt_wharf])
  expect tint_gap(tab) < 25
  use_tool(tab, "Shift", [copper_row.mix(watt_wharf, 0.5)])
  expect tint_gap(tab) > 50
}
