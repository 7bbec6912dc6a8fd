// The first visit that README.md suggests.
import test_tabs { css, wait }
import ./helpers/steps { open_field }
import ./helpers/words { date_on, lit_pace, tally, trench_length }

with test_tabs

test "the first visit goes as README.md shows, even if P comes a few seconds late" {
  set_time_limit(10m)
  tab = open_field(screen: :large)
  wait(each(0s, 3s))
  tab.press("p")
  expect date_on(tab) == ["Summer", "Year 15"]
  for key in ["5", "u"] { tab.press(key) }
  expect tally(tab) == "17 painted, 0 shifted"
  tab.press("s")
  wait(30s)
  expect tally(tab) == "17 painted, 17 shifted, farthest 30 cm"
  tab.press("b")
  expect tally(tab) == "17 painted, 0 shifted"
  for key in ["4", "u"] { tab.press(key) }
  expect trench_length(tab) == "3 m"
  for key in ["p", "right", "right", "right", "right"] { tab.press(key) }
  expect lit_pace(tab) == "Play" and tab.texts(css(".dish")) == ["20° slope"]
}
