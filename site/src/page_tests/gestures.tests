// Which gestures on the field work the tool, and which move the view. touch.tests has those that
// meet a phone's controls.
import shading { Vec2, vec2 }
import test_tabs { BrowserTab, css, wait }
import ../engine { first_field }
import ./helpers/pixels { color_of, is_pool, look }
import ./helpers/places { count_within, middle, open_moss_near, pixel_of, stones_where }
import ./helpers/steps { drag_along, open_field, open_paused, page, point_at_place }
import ./helpers/words { tally, trench_length }

with test_tabs

test "scrolling zooms in on the pointer, and a pinch zooms out without using the tool" {
  set_time_limit(5m)
  (field, tab) = (first_field(), open_field())
  stones = stones_where(field, _ => true)
  tab.click("Pause")
  tab.click("Sweep")
  for _ in 0..12 { tab.scroll_by(css("canvas"), 0.0, -1000.0) }
  look(tab)
  expect color_of(tab, stones.map(place => middle + (place - middle) * 5)).r > 140

  tab.finger_down(css("canvas"), 20.0, 200.0)
  tab.finger_down(css("canvas"), 620.0, 200.0, finger: 2)
  tab.finger_move(css("canvas"), 260.0, 200.0)
  tab.finger_move(css("canvas"), 380.0, 200.0, finger: 2)
  tab.finger_up()
  wait(1s)
  tab.finger_up(finger: 2)
  wait(1s)
  look(tab)
  touched = [middle - vec2(13.3, 0), middle + vec2(13.3, 0)]
  expect color_of(tab, stones.filter(place => count_within(touched, place) > 0)).r > 140
}

// A finger comes down `length` pixels to the left of a place, and slides to it.
fn stroke(tab: BrowserTab, place: Vec2, length: F64, time: Duration) {
  (x, y) = (F64(pixel_of(place).x), F64(pixel_of(place).y))
  tab.finger_down(css("canvas"), x - length, y)
  tab.finger_move(css("canvas"), x, y)
  wait(time)
  tab.finger_up()
}

test "a quick flick of a finger works the tool" {
  set_time_limit(5m)
  (tab, moss) = (open_paused(holding: :tool(:water)), open_moss_near([vec2(120, 30)])[0])
  stroke(tab, moss, 40.0, 100ms)
  wait(2s)
  look(tab)
  expect is_pool(tab, moss)
}

test "any touch of one finger works the tool, however long or far it goes" {
  set_time_limit(5m)
  places = open_moss_near([vec2(40, 35), vec2(80, 45), vec2(120, 30), vec2(100, 65)])
  touches = [(0.0, 0ms), (30.0, 0ms), (0.0, 600ms), (30.0, 600ms)]
  tab = open_paused(holding: :tool(:water))

  // A press that began off the field doesn't count.
  tab.hover(css("h1"))
  tab.pointer_down()
  point_at_place(tab, places[0])
  tab.pointer_up()
  wait(1s)
  look(tab)
  expect not places.any(place => is_pool(tab, place))

  for k, (length, time) in touches {
    stroke(tab, places[k], length, time)
    wait(1s)
  }

  look(tab)
  expect places.map(place => is_pool(tab, place)) == [true, true, true, true]
}

// Drags 4 m along a row, and presses a key a moment after the halfway point.
fn drag_and_switch(tab: BrowserTab, key: Str) {
  tab.point_at(page(), 150.0, 345.0)
  tab.pointer_down()
  tab.point_at(page(), 286.0, 345.0)
  wait(250ms)
  tab.press(key)
  tab.point_at(page(), 421.0, 345.0)
  tab.pointer_up()
}

fn paint_afresh(tab: BrowserTab, from_x: F64, to_x: F64) -> Text {
  for key in ["w", "5"] { tab.press(key) }
  drag_along(tab, from_x, to_x, 345.0)
  tally(tab)
}

test "a drag that goes from Dig to Paint paints its second half, and lays no trench" {
  set_time_limit(5m)
  tab = open_paused(screen: :large, holding: :dig)
  drag_and_switch(tab, "5")
  expect (tally(tab), trench_length(tab)) == ("39 painted, 0 shifted", "")
  expect paint_afresh(tab, 286.0, 421.0) == "39 painted, 0 shifted"
}

test "a drag that goes from Paint to Dig paints its first half, and lays a trench along all of it" {
  set_time_limit(5m)
  tab = open_paused(screen: :large, holding: :paint)
  drag_and_switch(tab, "4")
  expect (tally(tab), trench_length(tab)) == ("45 painted, 0 shifted", "4 m")
  expect paint_afresh(tab, 150.0, 286.0) == "45 painted, 0 shifted"
}

test "the finger that's left from a pinch paints nothing, and takes the ground along" {
  set_time_limit(5m)
  tab = open_paused(screen: :phone, holding: :paint)
  tab.finger_down(page(), 70.0, 400.0)
  tab.finger_down(page(), 70.0, 300.0, finger: 2)
  tab.finger_up(finger: 2)
  tab.finger_move(page(), 195.0, 375.0)
  tab.finger_up()
  expect tally(tab) == ""

  // It would be 17 in the opening view.
  tab.press("u")
  expect tally(tab) == "16 painted, 0 shifted"
}
