// The four figures, their line, and the button that resets them.
import shading { vec2 }
import test_tabs { BrowserTab, css, open_tab, wait }
import ./steps {
  Figures, by_faraday, click_at, drag_without_letting_go, figures, on_lime, open_town, summary,
}

with test_tabs

const reset = "Reset figures"
const zeros = Figures { recovered: 0, used: 0, stored: 0, heat: 0 }
const at_first = Figures { recovered: 8724, used: 4073, stored: 152, heat: 4499 }

// It has a frame for each beat, and draws nothing.
fn open_quick_town() -> BrowserTab {
  tab = open_town()
  tab.set_gpu_drawing(false)
  tab.set_frame_rate(10)
  tab
}

// Plays for about this long, and stops on the first beat at which the line shows this time.
fn play(tab: BrowserTab, about: Duration, time: Str) {
  wait(about - 500ms)
  expect not summary(tab).ends_with(" in {time}")
  expect test_tabs.becomes_true(1s, () => summary(tab).ends_with(" in {time}"))
}

fn score(tab: BrowserTab) -> Text { tab.texts(css(".score strong")).join("") }

test "until the first reset, everything counts from play's first beat" {
  tab = open_tab("/")
  expect figures(tab) == at_first and summary(tab) == "48.4% saved in 0:06"
}

test "a reset starts the figures afresh, and leaves the big score alone" {
  set_time_limit(240s)
  tab = open_quick_town()
  play(tab, 54s, "1:00")
  expect score(tab) == "53%"
  tab.click(reset)
  expect figures(tab) == zeros and summary(tab) == "Nothing recovered in 0:00"
  expect score(tab) == "53%"

  play(tab, 30s, "0:30")
  expect figures(tab) == Figures { recovered: 43248, used: 24244, stored: 0, heat: 19004 }
  expect summary(tab) == "56.0% saved in 0:30"
  play(tab, 10s, "0:40")
  expect figures(tab) == Figures { recovered: 57248, used: 32406, stored: 288, heat: 24554 }
  expect summary(tab) == "57.1% saved in 0:40"
}

test "a second reset, by keyboard, starts them afresh again and lets no held train go" {
  set_time_limit(240s)
  tab = open_quick_town()
  play(tab, 54s, "1:00")
  tab.press_in(reset, "enter")
  play(tab, 60s, "1:00")
  holds = tab.texts(css(".hold"))
  tab.press("space")
  expect figures(tab) == zeros and holds.size == 2 and tab.texts(css(".hold")) == holds

  play(tab, 30s, "0:30")
  expect figures(tab) == Figures { recovered: 42472, used: 25082, stored: 0, heat: 17390 }
  expect summary(tab) == "59.0% saved in 0:30"
}

test "with no lines the time still runs, Start over doesn't reset it, and a reload does" {
  set_time_limit(240s)
  tab = open_quick_town()
  tab.click("Erase")
  for point in [vec2(-24, -16), vec2(22, -18), on_lime] { click_at(tab, point) }
  expect tab.count(css(".name")) == 0
    and figures(tab) == Figures { ..at_first, stored: 0, heat: 4651 }
  tab.click(reset)
  play(tab, 10s, "0:10")
  expect figures(tab) == zeros and summary(tab) == "Nothing recovered in 0:10"

  tab.click("Start over")
  expect figures(tab) == zeros and summary(tab) == "Nothing recovered in 0:10"
  play(tab, 2s, "0:12")
  expect figures(tab).recovered > 0 and summary(tab).ends_with("% saved in 0:12")
  tab.reload()
  expect figures(tab) == at_first and summary(tab) == "48.4% saved in 0:06"
}

test "a flywheel's earlier charge is in no figure, whether it's spent or moved" {
  set_time_limit(240s)
  tab = open_quick_town()
  expect figures(tab).stored > 0
  tab.click(reset)
  if each(true, false) {
    drag_without_letting_go(tab, [by_faraday, on_lime])
    tab.pointer_up()
    expect figures(tab) == zeros
    tab.click("Undo")
  }

  expect figures(tab) == zeros and summary(tab) == "Nothing recovered in 0:00"
  for _ in 0..20 {
    wait(100ms)
    Figures { recovered, used, stored, heat } = figures(tab)
    expect recovered == used + stored + heat and min(used, min(stored, heat)) >= 0
  }
}
