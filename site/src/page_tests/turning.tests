// Turning the paused wheel by hand, in a window of 900 by 600, where it's 114 pixels across.
import math { tau }
import test_tabs { BrowserTab, css, wait }
import ./helpers/steps { open_field }

with test_tabs

fn open_paused() -> BrowserTab {
  tab = open_field()
  tab.resize(900, 600)
  tab.press("p")
  tab
}

// x and y are measured from the wheel's center.
fn point_at(tab: BrowserTab, x: F64, y: F64) { tab.point_at(css(".wheel"), 57 + x, 57 + y) }

// The year in the wheel's middle, plus how far its rim has turned.
fn years_on(tab: BrowserTab) -> F64 {
  year = tab.texts(css(".hub small"))[0].replace("Year ", "").to_float()
  style = tab.attribute(css(".rim"), "style") else ""
  turn = style.replace("rotate: ", "").replace("turn;", "").to_float()
  (year else panic("no year")) + (turn else panic("no turn in {style}"))
}

test "a click that slips doesn't turn the wheel, and nor does a drag in its middle" {
  set_time_limit(10m)
  tab = open_paused()
  before = years_on(tab)
  for (x, slip) in [(1.0, 2.0), (10.0, 2.0), (46.0, 2.0), (10.0, 15.0)] {
    point_at(tab, x, 0.0)
    tab.pointer_down()
    point_at(tab, x, slip)
    wait(250ms)
    tab.pointer_up()
    wait(30s)
    expect years_on(tab) == before
  }
}

// Drags slowly clockwise for half a turn, rests and lets go. Returns the years that went by.
fn years_in_half_turn(tab: BrowserTab, radius: F64) -> F64 {
  before = years_on(tab)
  point_at(tab, radius, 0.0)
  tab.pointer_down()
  for step in 1..=12 {
    angle = tau * F64(step) / 24
    point_at(tab, radius * angle.cos(), radius * angle.sin())
    wait(250ms)
  }

  wait(1s)
  tab.pointer_up()
  wait(5s)
  years_on(tab) - before
}

test "half a turn along the rim is half a year" {
  set_time_limit(5m)
  expect (years_in_half_turn(open_paused(), 46.0) - 0.5).abs() < 0.001
}

test "the dark middle ends about 32 pixels from the center" {
  set_time_limit(5m)
  tab = open_paused()
  expect years_in_half_turn(tab, 31.0) == 0
  expect (years_in_half_turn(tab, 34.0) - 0.5).abs() < 0.001
}
