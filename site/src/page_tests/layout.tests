// The controls and the panels fit the window, and none hides another.
import shading { vec2 }
import test_tabs { css, open_tab, wait }
import ./helpers/boxes { expect_to_fit, expect_words_and_buttons_to_fit }
import ./helpers/steps { Screen, drag_between, hurry, open_field }
import ./helpers/words { tally }

with test_tabs

test "the controls fit a phone, either way up" {
  (width, height) = each((360, 700), (640, 340))
  tab = open_tab("/")
  tab.resize(width, height)
  expect_to_fit(tab, [css(".dial, .bar")], width, height)
}

test "the panel covers at most a third of a phone either way up, and hides no control" {
  set_time_limit(10m)
  tab = open_field(screen: each(Screen.small_touch, Screen.small))
  for key in ["4", "u", "5"] { tab.press(key) }

  // This uses up the paint, so that its words are at their longest.
  for y in [40, 50] { drag_between(tab, vec2(15, F32(y)), vec2(145, F32(y))) }
  wait(9500ms)
  expect tab.is_visible("The paint has run out.")
  for (width, height) in [
    (320, 568), (360, 700), (430, 930), (568, 320), (640, 340), (667, 375), (844, 390), (932, 430),
    (600, 500), (768, 1024), (950, 800),
  ] {
    tab.resize(width, height)
    panel = tab.bounding_box(css(".cut"))
    expect panel.width * panel.height <= F64(width * height) / 3 and panel.height > 120
    expect not tab.overflows_horizontally(css(".cut, .cut > *"))
    expect_to_fit(tab, [css(".dial, .bar, .cut")], width, height)
  }
}

test "the longest words and both buttons fit a phone, and the buttons stay put as the words change" {
  set_time_limit(20m)
  tab = open_field(screen: :small_touch)
  for key in ["p", "j", "4", "u", "5"] { tab.press(key) }
  for y in [40, 50] { drag_between(tab, vec2(15, F32(y)), vec2(145, F32(y))) }
  for (width, height) in [(320, 568), (568, 320), (430, 930), (844, 390), (1200, 800)] {
    hurry(tab, 3)
    expect tally(tab).ends_with("cm The paint has run out.")
    expect_words_and_buttons_to_fit(tab, width, height)
    left = tab.bounding_box("Put back").x
    tab.tap("Put back")
    expect tally(tab) == "300 painted, 0 shifted The paint has run out."
    expect tab.bounding_box("Put back").x == left
  }
}
