// What fingers do on a phone of 390 by 750. Places are in pixels from its top left.
import test_tabs { BrowserTab, css, wait }
import ./helpers/steps { open_paused, page }
import ./helpers/words { tally, trench_length }

with test_tabs

fn touch(tab: BrowserTab, x: F64, y: F64, time: Duration) {
  tab.finger_down(page(), x, y)
  wait(time)
  tab.finger_up()
}

test "a tap where Fill in is about to appear digs, and a second tap fills the trench in" {
  set_time_limit(5m)
  tab = open_paused(screen: :phone)
  tab.tap("Dig")
  touch(tab, 350.0, 120.0, 0ms)
  expect trench_length(tab) == "3 m"
  wait(1s)
  touch(tab, 350.0, 120.0, 0ms)
  expect trench_length(tab) == ""
}

test "a finger that rests where Wash off is about to appear leaves its paint" {
  set_time_limit(5m)
  tab = open_paused(screen: :phone)
  tab.tap("Paint")

  // The button has to be drawn before the finger lifts.
  tab.set_frame_rate(60)
  wait(250ms)
  touch(tab, 344.0, 487.0, 200ms)
  expect tally(tab) == "6 painted, 0 shifted"
}

test "no touch on the field presses a button that it brings up, in any window" {
  set_time_limit(10m)
  (tab, (width, height)) = (open_paused(screen: :phone), each((390, 750), (844, 390), (1024, 768)))
  tab.resize(width, height)
  tab.set_frame_rate(10)
  always_there = tab.bounding_boxes(css("button"))
  for (tool, undo) in [("4", "escape"), ("5", "w")] {
    // A jumble leaves stones to paint everywhere.
    for key in ["j", tool, "u"] { tab.press(key) }
    wait(250ms)
    brought_up = tab.bounding_boxes(css("button")).filter(box => not always_there.has(box))
    expect not brought_up.is_empty()
    for box in brought_up {
      for time in [0ms, 300ms] {
        tab.press(undo)
        wait(100ms)
        touch(tab, box.x + box.width / 2, box.y + box.height / 2, time)
        wait(100ms)
        expect tab.count(css("button")) == always_there.size + brought_up.size
        expect tab.count(css("button:focus")) == 0
      }
    }

    tab.press(undo)
  }
}

test "a tap on the field takes the arrows back from the rain slider" {
  set_time_limit(5m)
  tab = open_paused(screen: :phone)
  tab.focus("Rain")
  touch(tab, 195.0, 400.0, 0ms)
  tab.press("right")
  expect (tab.value("Rain"), tab.texts(css(".dish"))) == ("50", ["5° slope"])
}

// While the view isn't zoomed, this is 3.7 m long.
fn dig_across(tab: BrowserTab) -> Text {
  tab.press("4")
  tab.finger_down(page(), 40.0, 400.0)
  tab.finger_move(page(), 350.0, 400.0)
  tab.finger_up()
  trench_length(tab)
}

// Two fingers land together, and the second slides until they're twice as far apart.
fn spread(tab: BrowserTab, still: (F64, F64), sliding: (F64, F64)) {
  tab.finger_down(page(), still.0, still.1)
  tab.finger_down(page(), sliding.0, sliding.1, finger: 2)
  tab.finger_move(page(), 2 * sliding.0 - still.0, 2 * sliding.1 - still.1, finger: 2)
  wait(250ms)
  tab.finger_up(finger: 2)
  tab.finger_up()
}

test "a pinch across the panel's edge, or on the cut, zooms the field and works no tool" {
  set_time_limit(10m)
  (tab, (tool, second_y)) =
    (open_paused(screen: :phone), each(("Dig", 390.0), ("Paint", 390.0), ("Dig", 240.0)))
  expect dig_across(tab) == "3.7 m"
  words = tab.texts(css(".cut header"))
  tab.tap(tool)
  spread(tab, (195.0, 300.0), (195.0, second_y))
  expect tally(tab) == "" and tab.texts(css(".cut header")) == words
  expect dig_across(tab) == "1.8 m"
}

// The trench is 3.7 m, and Paint is chosen and has been used in the middle.
fn open_with_panels() -> BrowserTab {
  tab = open_paused(screen: :phone)
  expect dig_across(tab) == "3.7 m"
  for key in ["5", "u"] { tab.press(key) }
  expect tally(tab) == "17 painted, 0 shifted"
  tab
}

fn middle_of(tab: BrowserTab, selector: Str) -> (F64, F64) {
  box = tab.bounding_box(css(selector))
  (box.x + box.width / 2, box.y + box.height / 2)
}

const parts_of_panels = ["h1", ".title small", ".cut strong", ".cut canvas", ".ice", ".tally > div"]

// There are stones here, and none of them is painted.
const wall = (70.0, 400.0)

test "a finger anywhere on a panel pinches with one on the field, whichever lands first" {
  set_time_limit(20m)
  (tab, is_first) = (open_with_panels(), each(true, false))
  for part in parts_of_panels {
    (x, y) = middle_of(tab, part)
    fingers = [(1, x, y), (2, wall.0, wall.1)]
    for (finger, at_x, at_y) in if is_first { fingers[..] } else { fingers.reversed()[..] } {
      tab.finger_down(page(), at_x, at_y, finger: finger)
    }

    // This brings them to half as far apart, which can't zoom out, and then spreads them again.
    tab.finger_move(page(), (x + wall.0) / 2, (y + wall.1) / 2)
    tab.finger_move(page(), x, y)
    wait(250ms)
    for finger in [1, 2] { tab.finger_up(finger: finger) }
    expect tally(tab) == "17 painted, 0 shifted"
    expect dig_across(tab) == "1.8 m"
    for key in ["o", "o", "o", "o", "5"] { tab.press(key) }
  }
}

fn paints_wall(tab: BrowserTab) -> Bool {
  before = tally(tab)
  tab.finger_down(page(), wall.0, wall.1, finger: 2)
  wait(250ms)
  tab.finger_up(finger: 2)
  tally(tab) != before
}

test "alone, a finger on a panel works no tool and doesn't move the view, even after a pinch" {
  set_time_limit(10m)
  (tab, follows_pinch) = (open_with_panels(), each(false, true))
  for part in parts_of_panels {
    (x, y) = middle_of(tab, part)
    tab.finger_down(page(), x, y)
    if follows_pinch { expect not paints_wall(tab) }
    tab.finger_move(page(), wall.0, wall.1)
    wait(250ms)
    tab.finger_up()

    // U finds no new stones, so the middle of the view is where it was.
    tab.press("u")
    expect (tally(tab), trench_length(tab)) == ("17 painted, 0 shifted", "3.7 m")
  }

  expect paints_wall(tab)
}

test "a finger on a dial, the slider or a button leaves another free to use a tool" {
  set_time_limit(10m)
  tab = open_with_panels()
  for part in [
    ".wheel", ".ball", "input", ".title button", ".cut button", ".tally :disabled",
    ".tally :enabled",
  ] {
    (x, y) = middle_of(tab, part)
    tab.finger_down(page(), x, y)
    expect paints_wall(tab)
    tab.cancel_touch()
    for key in ["w", "u"] { tab.press(key) }
    wait(250ms)
  }
}

test "a finger whose panel goes from under it isn't counted once it has lifted" {
  set_time_limit(10m)
  (tab, (part, key)) = (open_with_panels(), each((".cut canvas", "escape"), (".tally > div", "w")))
  ((x, y), (wheel_x, wheel_y)) = (middle_of(tab, part), middle_of(tab, ".wheel"))
  tab.finger_down(page(), x, y)
  tab.press(key)
  wait(250ms)
  tab.finger_move(page(), wheel_x, wheel_y)
  tab.finger_up()
  expect paints_wall(tab)
}

test "a first finger paints if the second is over 150 ms late, and stops when that lands" {
  set_time_limit(10m)
  (tab, (delay, is_late)) = (open_with_panels(), each((140ms, false), (160ms, true)))
  tab.set_frame_rate(60)
  wait(250ms)
  tab.finger_down(page(), wall.0, wall.1)
  wait(delay)
  tab.finger_down(page(), 195.0, 300.0, finger: 2)
  as_pinch_began = tally(tab)
  expect (as_pinch_began != "17 painted, 0 shifted") == is_late
  tab.finger_up(finger: 2)
  tab.finger_move(page(), 350.0, 400.0)
  tab.finger_up()
  expect tally(tab) == as_pinch_began
}
