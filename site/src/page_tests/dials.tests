// Which pointer has hold of the wheel or the ball.
import test_tabs { css, open_tab, wait }
import ./helpers/steps { open_field }
import ./helpers/words { date_on }

with test_tabs

test "a twist of two fingers against the ratchet doesn't turn the wheel" {
  set_time_limit(5m)
  (tab, wheel) = (open_field(), css(".wheel"))
  tab.click("Pause")
  tab.finger_down(wheel, 52.0, 10.0)
  tab.finger_down(wheel, 52.0, 94.0, finger: 2)
  for twist in [8.0, 16.0, 24.0] {
    tab.finger_move(wheel, 52.0 - twist, 10.0)
    wait(500ms)
    tab.finger_move(wheel, 52.0 + twist, 94.0, finger: 2)
    wait(500ms)
  }

  expect date_on(tab) == ["Summer", "Year 15"]
}

test "each dial follows the finger that touched it last, whatever an earlier one does" {
  set_time_limit(5m)
  (tab, earlier_lifts) = (open_field(), each(false, true))
  tab.click("Pause")
  for dial in [css(".wheel"), css(".dish")] {
    tab.finger_down(dial, 30.0, 30.0)
    tab.finger_down(dial, 52.0, 10.0, finger: 2)
    if earlier_lifts { tab.finger_up() }
    for (x, y) in [(94.0, 52.0), (52.0, 94.0), (22.0, 82.0), (38.0, 66.0)] {
      tab.finger_move(dial, x, y, finger: 2)
      if not earlier_lifts { tab.finger_move(dial, 104 - x, 104 - y * 1.5) }
      wait(2s)
    }

    tab.finger_up(finger: 2)
    if not earlier_lifts { tab.finger_up() }
  }

  expect (date_on(tab), tab.texts(css(".dish"))) == (["Winter", "Year 16"], ["10° slope"])
}

test "the right button doesn't take hold of the ball" {
  tab = open_tab("/")
  tab.point_at(css(".dish"), 140.0, 76.0)
  tab.right_click(css(".dish"))
  expect tab.texts(css(".dish")) == ["Flat"]
}
