// Turning the seasons, by the wheel, the buttons under it and P.
import math { tau }
import test_tabs { BrowserTab, css, open_tab, wait }
import ../engine { first_field }
import ./helpers/pixels { color_of, look }
import ./helpers/places { soil_where }
import ./helpers/steps { open_field, open_paused }
import ./helpers/words { date_on, lit_pace }

with test_tabs

test "the buttons pause and hurry the years, and dragging the wheel brings the winter" {
  set_time_limit(5m)
  tab = open_field()
  tab.click("Pause")
  wait(20s)
  expect date_on(tab) == ["Summer", "Year 15"]

  tab.point_at(css(".wheel"), 52.0, 10.0)
  tab.pointer_down()
  tab.point_at(css(".wheel"), 94.0, 52.0)
  tab.point_at(css(".wheel"), 52.0, 94.0)
  tab.point_at(css(".wheel"), 22.0, 82.0)
  wait(3s)
  tab.pointer_up()
  expect date_on(tab) == ["Winter", "Year 16"]
  look(tab)
  open_ground = soil_where(first_field(), plot => plot.water < 600)
  snow = color_of(tab, open_ground)
  expect snow.b > 140 and snow.b > snow.r + 40

  // Hurried winters don't flash.
  tab.click("Hurry")
  wait(2750ms)
  look(tab)
  expect date_on(tab) == ["Winter", "Year 19"]
  moss = color_of(tab, open_ground)
  expect moss.g > moss.b + 30
}

test "a long press of P pauses" {
  tab = open_tab("/")
  tab.key_down("p")
  tab.key_repeat("p")
  tab.key_up("p")
  expect tab.attribute("Pause", "aria-pressed") == "true"
}

fn fling_wheel(tab: BrowserTab) {
  tab.point_at(css(".wheel"), 52.0, 10.0)
  tab.pointer_down()
  tab.point_at(css(".wheel"), 94.0, 52.0)
  wait(250ms)
  tab.pointer_up()
}

test "P stops a paused wheel that was spun or flung, and P again plays" {
  set_time_limit(5m)
  (tab, is_flung) = (open_field(), each(false, true))
  tab.click("Pause")
  if is_flung { fling_wheel(tab) } else { tab.press("s") }
  pushed_on = date_on(tab)
  wait(1s)
  tab.press("p")
  stopped_on = date_on(tab)
  expect lit_pace(tab) == "Pause" and stopped_on != pushed_on
  wait(48s)
  expect date_on(tab) == stopped_on
  tab.press("p")
  expect lit_pace(tab) == "Play"
}

test "P plays a paused wheel that has coasted to rest" {
  set_time_limit(5m)
  tab = open_field()
  tab.click("Pause")
  tab.press("s")
  wait(40s)
  tab.press("p")
  expect (lit_pace(tab), date_on(tab)) == ("Play", ["Summer", "Year 25"])
  wait(24s)
  expect date_on(tab) == ["Summer", "Year 26"]
}

// x and y are measured from the wheel's center. On the large screen it's 114 pixels across.
fn point_at(tab: BrowserTab, x: F64, y: F64) { tab.point_at(css(".wheel"), 57 + x, 57 + y) }

// The year in the wheel's middle, plus how far its rim has turned.
fn years_on(tab: BrowserTab) -> F64 {
  year = tab.texts(css(".hub small"))[0].replace("Year ", "").to_float()
  style = tab.attribute(css(".rim"), "style") else ""
  turn = style.replace("rotate: ", "").replace("turn;", "").to_float()
  (year else panic("no year")) + (turn else panic("no turn in {style}"))
}

test "a click that slips doesn't turn the wheel, and nor does a drag in its middle" {
  set_time_limit(10m)
  tab = open_paused(screen: :large)
  before = years_on(tab)
  for (x, slip) in [(1.0, 2.0), (10.0, 2.0), (46.0, 2.0), (10.0, 15.0)] {
    point_at(tab, x, 0.0)
    tab.pointer_down()
    point_at(tab, x, slip)
    wait(250ms)
    tab.pointer_up()
    wait(30s)
    expect years_on(tab) == before
  }
}

// Drags slowly clockwise for half a turn, rests and lets go. Returns the years that went by.
fn years_in_half_turn(tab: BrowserTab, radius: F64) -> F64 {
  before = years_on(tab)
  point_at(tab, radius, 0.0)
  tab.pointer_down()
  for step in 1..=12 {
    angle = tau * F64(step) / 24
    point_at(tab, radius * angle.cos(), radius * angle.sin())
    wait(250ms)
  }

  wait(1s)
  tab.pointer_up()
  wait(5s)
  years_on(tab) - before
}

test "half a turn along the rim is half a year" {
  set_time_limit(5m)
  expect (years_in_half_turn(open_paused(screen: :large), 46.0) - 0.5).abs() < 0.001
}

test "the dark middle ends about 32 pixels from the center" {
  set_time_limit(5m)
  tab = open_paused(screen: :large)
  expect years_in_half_turn(tab, 31.0) == 0
  expect (years_in_half_turn(tab, 34.0) - 0.5).abs() < 0.001
}

test "a jumble spins a wheel that's playing, and leaves a paused one standing" {
  set_time_limit(10m)
  (keys, time, year, pace) = each(
    ("j", 30s, "Year 15", "Pause"),
    ("p j", 24s, "Year 26", "Play"),
    ("p", 24s, "Year 16", "Play"),
  )
  tab = open_paused(screen: :large)
  for key in keys.words() { tab.press(key) }
  wait(time)
  expect date_on(tab)[1] == year and lit_pace(tab) == pace
  if pace == "Pause" { expect date_on(tab)[0] == "Summer" }
}

test "a slow frame counts as a quarter of a second, so at one a second half a year takes 48" {
  set_time_limit(5m)
  tab = open_paused(screen: :large)
  tab.set_frame_rate(1)
  tab.press("p")
  wait(48s)
  expect date_on(tab) == ["Winter", "Year 16"]
}
