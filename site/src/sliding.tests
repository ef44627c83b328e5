// The hold limit's slider under a finger, on a phone whose panel scrolls.
import test_tabs { BrowserTab, becomes_true, css, open_blank_tab }
import ./steps { kept_in }

with test_tabs

const slider = "Hold limit"

// This point of the slider is at 7 s.
const at_seven = 300.0

fn open_phone() -> BrowserTab {
  tab = open_blank_tab()
  tab.add_touch_screen()
  tab.resize(390, 800)
  tab.visit("/")
  tab
}

// Puts a finger on the slider, and takes it this far without lifting it.
fn swipe(tab: BrowserTab, x: F64, right: F64, down: F64) {
  tab.finger_down(slider, x, 10.0)
  tab.finger_move(slider, x + right, 10.0 + down)
}

fn expect_limit(tab: BrowserTab, limit: Int) {
  expect tab.value(slider) == "{limit}"
  expect tab.texts(css("label")) == ["Stations may hold a train for {limit} s"]
}

test "a swipe up from the slider scrolls the panel and lets a trial finish, and a tap sets the limit" {
  set_time_limit(240s)
  tab = open_phone()
  tab.press_in("Run a trial", "enter")
  tab.focus(css(".tools button", text: "Shift"))
  before = tab.bounding_box(slider)
  swipe(tab, at_seven, 0.0, -128.0)
  tab.finger_up()
  expect tab.bounding_box(slider).y < before.y - 50.0
  expect_limit(tab, 3)
  expect tab.stored_keys(:local).is_empty()
  expect becomes_true(5s, () => tab.texts(css(".share")) == ["57.9% saved"])

  tab.finger_down(slider, at_seven, 10.0)
  tab.finger_up()
  expect_limit(tab, 7)
  expect kept_in(tab)?.limit == 7
}
