// What fingers do on a phone of 390 by 750. Places are in pixels from its top left.
import test_tabs { BrowserTab, css, wait }
import ./looking { open_field }
import ./painting { tally }

with test_tabs

fn open_phone() -> BrowserTab {
  tab = open_field(is_phone: true)
  tab.resize(390, 750)
  tab.press("p")
  tab
}

// Everything is inside it, so a finger lands on whatever is at its place.
fn page() -> Text { css("body") }

fn touch(tab: BrowserTab, x: F64, y: F64, time: Duration) {
  tab.finger_down(page(), x, y)
  wait(time)
  tab.finger_up()
}

// The length on the cut's panel in the next frame, or nothing if there's no trench.
fn trench(tab: BrowserTab) -> Text {
  wait(250ms)
  tab.texts(css(".cut strong")).join("")
}

test "a tap where Fill in is about to appear digs, and a second tap fills the trench in" {
  set_time_limit(5m)
  tab = open_phone()
  tab.tap("Dig")
  touch(tab, 350.0, 120.0, 0ms)
  expect trench(tab) == "3 m"
  wait(1s)
  touch(tab, 350.0, 120.0, 0ms)
  expect trench(tab) == ""
}

test "a finger that rests where Wash off is about to appear leaves its paint" {
  set_time_limit(5m)
  tab = open_phone()
  tab.tap("Paint")

  // The button has to be drawn before the finger lifts.
  tab.set_frame_rate(60)
  wait(250ms)
  touch(tab, 344.0, 487.0, 200ms)
  expect tally(tab) == "6 painted, 0 shifted"
}

test "no touch on the field presses a button that it brings up, in any window" {
  set_time_limit(10m)
  (tab, (width, height)) = (open_phone(), each((390, 750), (844, 390), (1024, 768)))
  tab.resize(width, height)
  tab.set_frame_rate(10)
  always_there = tab.bounding_boxes(css("button"))
  for (tool, undo) in [("4", "escape"), ("5", "w")] {
    // A jumble leaves stones to paint everywhere.
    for key in ["j", tool, "u"] { tab.press(key) }
    wait(250ms)
    brought_up = tab.bounding_boxes(css("button")).filter(box => not always_there.has(box))
    expect not brought_up.is_empty()
    for box in brought_up {
      for time in [0ms, 300ms] {
        tab.press(undo)
        wait(100ms)
        touch(tab, box.x + box.width / 2, box.y + box.height / 2, time)
        wait(100ms)
        expect tab.count(css("button")) == always_there.size + brought_up.size
        expect tab.count(css("button:focus")) == 0
      }
    }

    tab.press(undo)
  }
}

test "a tap on the field takes the arrows back from the rain slider" {
  set_time_limit(5m)
  tab = open_phone()
  tab.focus("Rain")
  touch(tab, 195.0, 400.0, 0ms)
  tab.press("right")
  expect (tab.value("Rain"), tab.texts(css(".dish"))) == ("50", ["5° slope"])
}

// While the view isn't zoomed, this is 3.7 m long.
fn dig_across(tab: BrowserTab) -> Text {
  tab.press("4")
  tab.finger_down(page(), 40.0, 400.0)
  tab.finger_move(page(), 350.0, 400.0)
  tab.finger_up()
  trench(tab)
}

// Two fingers land together, and the second slides until they're twice as far apart.
fn spread(tab: BrowserTab, still: (F64, F64), sliding: (F64, F64)) {
  tab.finger_down(page(), still.0, still.1)
  tab.finger_down(page(), sliding.0, sliding.1, finger: 2)
  tab.finger_move(page(), 2 * sliding.0 - still.0, 2 * sliding.1 - still.1, finger: 2)
  wait(250ms)
  tab.finger_up(finger: 2)
  tab.finger_up()
}

test "a pinch across the panel's edge, or on the cut, zooms the field and works no tool" {
  set_time_limit(10m)
  (tab, (tool, second_y)) = (open_phone(), each(("Dig", 390.0), ("Paint", 390.0), ("Dig", 240.0)))
  expect dig_across(tab) == "3.7 m"
  words = tab.texts(css(".cut header"))
  tab.tap(tool)
  spread(tab, (195.0, 300.0), (195.0, second_y))
  expect tally(tab) == "" and tab.texts(css(".cut header")) == words
  expect dig_across(tab) == "1.8 m"
}
