// Tilting the ground, and setting the rain.
import test_tabs { css, open_tab, wait }
import ../rules/ground { Setting }
import ../rules/slope { Slope }
import ./helpers/pixels { color_of, look }
import ./helpers/places { field_after, stones_where }
import ./helpers/steps { open_paused }
import ./helpers/visit { Visit }

with test_tabs

test "the dish and the rain slider change how the stones are sorted" {
  set_time_limit(20m)
  var visit = Visit(open_paused())
  tab = visit.tab
  tab.type("Rain", "90")
  tab.point_at(css(".dish"), 100.0, 52.0)
  tab.pointer_down()
  tab.pointer_up()
  expect tab.is_visible("20° slope")
  visit.hurry(6, setting: Setting { slope: Slope { x: 100 }, rain: 90 })
  tab.click(css(".dish"))
  expect tab.is_visible("Flat")
  wait(2s)
  look(tab)

  for other_setting in [Setting { rain: 90 }, Setting { slope: Slope { x: 100 } }] {
    other = field_after(6 * 96, other_setting).stones
    only_here = stones_where(visit.engine.field, stone => other.count_around(stone.cell) == 0)
    expect color_of(tab, only_here).r > 140
  }
}

test "the arrows level the ground again after the ball has run along the rim" {
  tab = open_tab("/")
  for key in "right right right right down down".words() { tab.press(key) }
  expect tab.texts(css(".dish")) == ["20° slope"]
  for key in "left left left left up up".words() { tab.press(key) }
  expect tab.texts(css(".dish")) == ["Flat"]
}

test "the words by the slider say how much rain there is, and fit it on a phone either way up" {
  (width, height) = each((360, 700), (640, 340), (1200, 800))
  tab = open_tab("/")
  tab.resize(width, height)
  for (rain, words) in [
    ("0", "No rain"), ("20", "Light rain"), ("50", "Moderate rain"), ("100", "Heavy rain"),
  ] {
    tab.type("Rain", rain)
    expect tab.texts(css("label.bar")) == [words]
    (bar, text) = (tab.bounding_box(css("label.bar")), tab.bounding_box(css("label.bar small")))
    slider = tab.bounding_box("Rain")
    expect text.y >= bar.y and not text.overlaps(slider)
    expect slider.y + slider.height <= bar.y + bar.height
    expect not tab.overflows_horizontally(css("label.bar small"))
  }
}

test "the rain is light from 1 to 33, moderate to 66, and heavy from 67" {
  tab = open_tab("/")
  for (rain, words) in [
    ("1", "Light rain"), ("33", "Light rain"), ("34", "Moderate rain"), ("66", "Moderate rain"),
    ("67", "Heavy rain"),
  ] {
    tab.type("Rain", rain)
    expect tab.texts(css("label.bar")) == [words]
  }
}
