// What fingers do on a phone of 390 by 750. Places are in pixels from its top left.
import test_tabs { BrowserTab, css, wait }
import ./looking { open_field }
import ./painting { tally }

with test_tabs

fn open_phone() -> BrowserTab {
  tab = open_field(is_phone: true)
  tab.resize(390, 750)
  tab.press("p")
  tab
}

// Everything is inside it, so a finger lands on whatever is at its place.
fn page() -> Text { css("body") }

fn touch(tab: BrowserTab, x: F64, y: F64, time: Duration) {
  tab.finger_down(page(), x, y)
  wait(time)
  tab.finger_up()
}

// The length on the cut's panel in the next frame, or nothing if there's no trench.
fn trench(tab: BrowserTab) -> Text {
  wait(250ms)
  tab.texts(css(".cut strong")).join("")
}

test "a tap where Fill in is about to appear digs, and a second tap fills the trench in" {
  set_time_limit(5m)
  tab = open_phone()
  tab.tap("Dig")
  touch(tab, 350.0, 120.0, 0ms)
  expect trench(tab) == "3 m"
  wait(1s)
  touch(tab, 350.0, 120.0, 0ms)
  expect trench(tab) == ""
}

test "a finger that rests where Wash off is about to appear leaves its paint" {
  set_time_limit(5m)
  tab = open_phone()
  tab.tap("Paint")

  // The button has to be drawn before the finger lifts.
  tab.set_frame_rate(60)
  wait(250ms)
  touch(tab, 344.0, 487.0, 200ms)
  expect tally(tab) == "6 painted, 0 shifted"
}
