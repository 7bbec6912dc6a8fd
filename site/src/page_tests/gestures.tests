// Which gestures on the field work the tool, and which move the view. touch.tests has those that
// meet a phone's controls.
import shading { Vec2, vec2 }
import test_tabs { BrowserTab, css, wait }
import ../engine { first_field }
import ./helpers/pixels { color_of, is_pool, look }
import ./helpers/places { count_within, middle, open_moss_near, pixel_of, stones_where }
import ./helpers/steps { open_field, open_paused, point_at_place }

with test_tabs

test "scrolling zooms in on the pointer, and a pinch zooms out without using the tool" {
  set_time_limit(5m)
  (field, tab) = (first_field(), open_field())
  stones = stones_where(field, _ => true)
  tab.click("Pause")
  tab.click("Sweep")
  for _ in 0..12 { tab.scroll_by(css("canvas"), 0.0, -1000.0) }
  look(tab)
  expect color_of(tab, stones.map(place => middle + (place - middle) * 5)).r > 140

  tab.finger_down(css("canvas"), 20.0, 200.0)
  tab.finger_down(css("canvas"), 620.0, 200.0, finger: 2)
  tab.finger_move(css("canvas"), 260.0, 200.0)
  tab.finger_move(css("canvas"), 380.0, 200.0, finger: 2)
  tab.finger_up()
  wait(1s)
  tab.finger_up(finger: 2)
  wait(1s)
  look(tab)
  touched = [middle - vec2(13.3, 0), middle + vec2(13.3, 0)]
  expect color_of(tab, stones.filter(place => count_within(touched, place) > 0)).r > 140
}

// A finger comes down `length` pixels to the left of a place, and slides to it.
fn stroke(tab: BrowserTab, place: Vec2, length: F64, time: Duration) {
  (x, y) = (F64(pixel_of(place).x), F64(pixel_of(place).y))
  tab.finger_down(css("canvas"), x - length, y)
  tab.finger_move(css("canvas"), x, y)
  wait(time)
  tab.finger_up()
}

test "a quick flick of a finger works the tool" {
  set_time_limit(5m)
  (tab, moss) = (open_paused(holding: :tool(:water)), open_moss_near([vec2(120, 30)])[0])
  stroke(tab, moss, 40.0, 100ms)
  wait(2s)
  look(tab)
  expect is_pool(tab, moss)
}

test "any touch of one finger works the tool, however long or far it goes" {
  set_time_limit(5m)
  places = open_moss_near([vec2(40, 35), vec2(80, 45), vec2(120, 30), vec2(100, 65)])
  touches = [(0.0, 0ms), (30.0, 0ms), (0.0, 600ms), (30.0, 600ms)]
  tab = open_paused(holding: :tool(:water))

  // A press that began off the field doesn't count.
  tab.hover(css("h1"))
  tab.pointer_down()
  point_at_place(tab, places[0])
  tab.pointer_up()
  wait(1s)
  look(tab)
  expect not places.any(place => is_pool(tab, place))

  for k, (length, time) in touches {
    stroke(tab, places[k], length, time)
    wait(1s)
  }

  look(tab)
  expect places.map(place => is_pool(tab, place)) == [true, true, true, true]
}
