// What the page's tests read from it. None of these changes anything.
import shading { Vec2 }
import test_tabs { BrowserTab, css }
import ./landmarks { pixel_of }
import ./rules/kept { Kept }

// ## The picture

pub fn color_at(tab: BrowserTab, point: Vec2) -> test_tabs.TestColor {
  (x, y) = pixel_of(point)
  tab.color_at(css("canvas"), x, y)
}

pub fn shows(tab: BrowserTab, point: Vec2, is_right: fn(Int, Int, Int) -> Bool) -> Bool {
  color = color_at(tab, point)
  is_right(color.r, color.g, color.b)
}

// A stop is white, and so is the ring that picks one out.
pub fn shows_white(tab: BrowserTab, point: Vec2) -> Bool {
  shows(tab, point, (r, g, b) => min(r, min(g, b)) > 220)
}

// A switch's blade is green while it's closed, and red while it's open.
pub fn shows_closed(tab: BrowserTab, point: Vec2) -> Bool {
  shows(tab, point, (r, g, _) => g > r + 60)
}

pub fn shows_open(tab: BrowserTab, point: Vec2) -> Bool {
  shows(tab, point, (r, g, _) => r > g + 80)
}

// A flywheel's hub is a brighter blue than the ground or the river.
pub fn shows_flywheel(tab: BrowserTab, point: Vec2) -> Bool {
  shows(tab, point, (r, _, b) => b > r + 80)
}

// ## The panel

// The ledger's four figures, in hundredths of a kilowatt-hour.
pub data Figures { recovered: Int, used: Int, stored: Int, heat: Int }

pub fn figures(tab: BrowserTab) -> Figures {
  units =
    tab.texts(css("dd")).filter_map(text => text.replace(".", "").replace(" kWh", "").to_int())
  Figures { recovered: units[0], used: units[1], stored: units[2], heat: units[3] }
}

pub fn summary(tab: BrowserTab) -> Text { tab.texts(css(".meter p")).join("") }

pub fn expect_ledger_adds_up(tab: BrowserTab) {
  Figures { recovered, used, stored, heat } = figures(tab)
  expect recovered > 0 and recovered == used + stored + heat
}

// This is for a tab that `open_charged_town` opened.
pub fn expect_nothing_changed(tab: BrowserTab, before: Figures) {
  expect figures(tab) == before and tab.count(css(".hold")) == 3
  expect tab.is_disabled("Undo") and tab.count(css(".toast")) == 0
}

pub fn is_trial_running(tab: BrowserTab) -> Bool { tab.count(css("progress")) == 1 }

// ## The storage

pub fn kept_in(tab: BrowserTab) -> Kept? {
  Kept.from_text(try tab.stored(:local, "map")) else panic("the page keeps only what it can read")
}
