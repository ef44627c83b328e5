// The hold limit's slider under a finger, on a phone whose panel scrolls.
import test_tabs { BrowserTab, becomes_true, css, open_blank_tab }
import ./readings { kept_in }
import ./steps { begin_touch, open_town }

with test_tabs

const slider = "Hold limit"

// This point of the slider is at 7 s.
const at_seven = 300.0

fn open_phone() -> BrowserTab {
  tab = open_blank_tab()
  tab.add_touch_screen()
  tab.resize(390, 800)
  tab.visit("/")
  tab
}

// Puts a finger on a control, and takes it this far without lifting it.
fn swipe(tab: BrowserTab, target: Str, x: F64, right: F64, down: F64) {
  begin_touch(tab, target, [(x, 10.0), (x + right, 10.0 + down)])
}

fn expect_limit(tab: BrowserTab, limit: Int) {
  expect tab.value(slider) == "{limit}"
  expect tab.texts(css("label")) == ["Stations may hold a train for {limit} s"]
}

test "a swipe up from the slider scrolls the panel and lets a trial finish, and a tap sets the limit" {
  set_time_limit(240s)
  tab = open_phone()
  tab.press_in("Run a trial", "enter")
  tab.focus(css(".tools button", text: "Shift"))
  before = tab.bounding_box(slider)
  swipe(tab, slider, at_seven, 0.0, -128.0)
  tab.finger_up()
  expect tab.bounding_box(slider).y < before.y - 50.0
  expect_limit(tab, 3)
  expect tab.stored_keys(:local).is_empty()
  expect becomes_true(5s, () => tab.texts(css(".share")) == ["57.9% saved"])

  tab.finger_down(slider, at_seven, 10.0)
  tab.finger_up()
  expect_limit(tab, 7)
  expect kept_in(tab)?.limit == 7
}

test "a touch that scrolls changes nothing else, wherever on the panel it begins" {
  set_time_limit(240s)
  tab = open_phone()
  tab.press_in("Run a trial", "enter")
  expect becomes_true(5s, () => tab.count(css(".share")) == 1)
  var starts = List.filled_by(9, step => (copy slider, 15.0 + 40.0 * F64(step)))
  for label in tab.texts(css("aside button:enabled:not(table *)")) {
    starts.push((css("aside button", text: label), 10.0))
  }

  starts.push((css("tbody tr:first-child"), 10.0))
  before = tab.screen()
  for (target, x) in starts {
    for (right, down) in [(0.0, -128.0), (0.0, 60.0), (30.0, -40.0), (-10.0, -30.0)] {
      swipe(tab, target, x, right, down)
      expect tab.stored_keys(:local).is_empty()
      tab.finger_up()
      expect tab.screen() == before
    }
  }
}

test "a touch that scrolls or is interrupted releases no held train" {
  set_time_limit(240s)
  tab = open_town(width: 390, height: 800)
  tab.set_gpu_drawing(false)
  swipe(tab, slider, 5.0, 0.0, -128.0)
  tab.finger_up()
  tab.finger_down(slider, 5.0, 10.0)
  tab.cancel_touch()
  expect_limit(tab, 3)
  expect tab.count(css(".hold")) == 3

  tab.finger_down(slider, 5.0, 10.0)
  tab.finger_up()
  expect tab.count(css(".hold")) == 0
}

test "a finger or a mouse that drags sideways sets the limit as it goes, even after a scroll" {
  set_time_limit(240s)
  tab = open_phone()
  swipe(tab, slider, at_seven, 0.0, -40.0)
  tab.finger_up()
  tab.press_in(slider, "right")
  expect_limit(tab, 4)

  swipe(tab, slider, at_seven, -210.0, 20.0)
  expect_limit(tab, 2)
  tab.finger_up()
  expect kept_in(tab)?.limit == 2

  tab.point_at(slider, 5.0, 10.0)
  tab.pointer_down()
  expect_limit(tab, 0)
  tab.point_at(slider, at_seven, 10.0)
  expect_limit(tab, 7)
  tab.pointer_up()
}
