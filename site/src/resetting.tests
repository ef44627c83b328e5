// The four figures, their line, and the button that resets them.
import test_tabs { BrowserTab, css, open_tab, wait }
import ./landmarks { Gesture, by_faraday, on_azure, on_lime, on_rose }
import ./readings { Figures, figures, summary }
import ./steps { Keyboard, begin_finger_drag, click_at, mouse_drag, open_quick_town, play }

with test_tabs

const reset = "Reset figures"
const zeros = Figures { recovered: 0, used: 0, stored: 0, heat: 0 }
const at_first = Figures { recovered: 8724, used: 4073, stored: 152, heat: 4499 }

fn score(tab: BrowserTab) -> Text { tab.texts(css(".score strong")).join("") }

test "until the first reset, everything counts from play's first beat" {
  tab = open_tab("/")
  expect figures(tab) == at_first and summary(tab) == "48.4% saved in 0:06"
}

test "a reset starts the figures afresh, and leaves the big score alone" {
  set_time_limit(240s)
  tab = open_quick_town()
  play(tab, 54s, "1:00")
  expect score(tab) == "53%"
  tab.click(reset)
  expect figures(tab) == zeros and summary(tab) == "Nothing recovered in 0:00"
  expect score(tab) == "53%"

  play(tab, 30s, "0:30")
  expect figures(tab) == Figures { recovered: 43248, used: 24244, stored: 0, heat: 19004 }
  expect summary(tab) == "56.0% saved in 0:30"
  play(tab, 10s, "0:40")
  expect figures(tab) == Figures { recovered: 57248, used: 32406, stored: 288, heat: 24554 }
  expect summary(tab) == "57.1% saved in 0:40"
}

test "a second reset, by keyboard, starts them afresh again and lets no held train go" {
  set_time_limit(240s)
  tab = open_quick_town()
  play(tab, 54s, "1:00")
  tab.press_in(reset, "enter")
  play(tab, 60s, "1:00")
  holds = tab.texts(css(".hold"))
  tab.press("space")
  expect figures(tab) == zeros and holds.size == 2 and tab.texts(css(".hold")) == holds

  play(tab, 30s, "0:30")
  expect figures(tab) == Figures { recovered: 42472, used: 25082, stored: 0, heat: 17390 }
  expect summary(tab) == "59.0% saved in 0:30"
}

test "with no lines the time still runs, Start over doesn't reset it, and a reload does" {
  set_time_limit(240s)
  tab = open_quick_town()
  tab.click("Erase")
  for point in [on_rose, on_azure, on_lime] { click_at(tab, point) }
  expect tab.count(css(".name")) == 0
    and figures(tab) == Figures { ..at_first, stored: 0, heat: 4651 }
  tab.click(reset)
  play(tab, 10s, "0:10")
  expect figures(tab) == zeros and summary(tab) == "Nothing recovered in 0:10"

  tab.click("Start over")
  expect figures(tab) == zeros and summary(tab) == "Nothing recovered in 0:10"
  play(tab, 2s, "0:12")
  expect figures(tab).recovered > 0 and summary(tab).ends_with("% saved in 0:12")
  tab.reload()
  expect figures(tab) == at_first and summary(tab) == "48.4% saved in 0:06"
}

test "a flywheel's earlier charge is in no figure, whether it's spent or moved" {
  set_time_limit(240s)
  tab = open_quick_town()
  expect figures(tab).stored > 0
  tab.click(reset)
  if each(true, false) {
    mouse_drag(tab, [by_faraday, on_lime])
    expect figures(tab) == zeros
    tab.click("Undo")
  }

  expect figures(tab) == zeros and summary(tab) == "Nothing recovered in 0:00"
  for _ in 0..20 {
    wait(100ms)
    Figures { recovered, used, stored, heat } = figures(tab)
    expect recovered == used + stored + heat and min(used, min(stored, heat)) >= 0
  }
}

// ## During a drag

// The gesture makes a change when it's let go, and that's the only step of Undo.
fn expect_drag_goes_on(tab: BrowserTab, let_go: fn()) {
  expect figures(tab) == zeros and tab.is_disabled("Undo")
  let_go()
  tab.press_in("Undo", "enter")
  expect tab.is_disabled("Undo")
}

test "a click or a tap on the button doesn't end a keyboard's drag" {
  set_time_limit(240s)
  tab = open_quick_town()
  tab.resize(1280, 720)
  is_tap = each(false, true)
  var keys = Keyboard { tab }
  for gesture in [Gesture.shift_stop, :draw_line] {
    wait(200ms)
    keys.begin(gesture)
    if is_tap { tab.tap(reset) } else { tab.click(reset) }
    expect tab.is_focused(css("canvas"))
    expect_drag_goes_on(tab, () => keys.let_go())
  }
}

test "a key or a second finger resets the figures during a finger's drag, and doesn't end it" {
  set_time_limit(240s)
  tab = open_quick_town()
  is_key = each(false, true)
  for gesture in [Gesture.shift_stop, :draw_line] {
    wait(200ms)
    tab.press_in(gesture.tool.label, "enter")
    begin_finger_drag(tab, [gesture.from, gesture.to])
    if is_key {
      tab.press_in(reset, "enter")
    } else {
      tab.finger_down(reset, 10.0, 10.0, finger: 2)
      tab.finger_up(finger: 2)
    }

    expect_drag_goes_on(tab, () => tab.finger_up())
  }
}
