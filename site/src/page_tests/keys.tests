// The keys, which stand in for the pointer.
import shading { Vec2, vec2 }
import test_tabs { BrowserTab, open_tab, wait }
import ../controls/keys
import ../engine { first_field }
import ./helpers/pixels { color_of, is_pool, look }
import ./helpers/places { best_near, circle, count_within, middle, open_moss_near, stones_where }
import ./helpers/steps { look_aside, open_field, open_paused }
import ./helpers/words { date_on }

with test_tabs

test "the keys work the controls, but the rain slider keeps its own arrows" {
  set_time_limit(5m)
  tab = open_field()
  for key in ["3", "p", "right", "right", "left"] { tab.press(key) }
  expect tab.attribute("Water", "aria-pressed") == "true"
  expect tab.attribute("Pause", "aria-pressed") == "true"
  tab.press_in("Rain", "right")
  expect tab.value("Rain") == "51" and tab.is_visible("5° slope")

  tab.press_in("Water", "s")
  wait(2s)
  expect date_on(tab) == ["Summer", "Year 18"]
}

test "holding a key does what one press does, unless it moves something a step at a time" {
  for command in keys.commands {
    if command.id is :tilt(_, _) | :look(_, _) | :zoom(_) { continue }
    tab = open_tab("/")
    tab.key_down(command.keys)
    pressed = tab.screen()
    for _ in 0..2 {
      tab.key_repeat(command.keys)
      expect tab.screen() == pressed
    }

    tab.close()
  }
}

test "someone with only a keyboard can use a tool" {
  set_time_limit(5m)
  tab = open_paused(holding: :tool(:water))
  look(tab)
  expect not is_pool(tab, middle)

  for key in ["2", "u", "u", "3", "u"] {
    tab.press(key)
    wait(500ms)
  }

  wait(1s)
  look(tab)
  expect is_pool(tab, middle)
}

// Brings a place to the middle of the view, or near it, and returns how far the view has moved.
fn look_toward(tab: BrowserTab, way: Vec2) -> Vec2 {
  steps = (way / 4).map(shading.round)
  look_aside(tab, steps.x.to_int_clamped(), steps.y.to_int_clamped())
}

test "the keys can do whatever the pointer does to the field and the view" {
  set_time_limit(5m)
  (tab, stones) = (open_field(), stones_where(first_field(), _ => true))
  moss = open_moss_near([vec2(40, 30), vec2(120, 30)])
  wall = best_near(vec2(80, 65), stones, place => count_within(stones, place))
  tab.press("p")
  var aim = middle, aims = List<Vec2>()
  for (tool, place, presses) in [("1", moss[0], 15), ("3", moss[1], 2), ("2", wall, 2)] {
    aim += look_toward(tab, place - aim)
    aims.push(aim)
    tab.press(tool)
    for _ in 0..presses {
      tab.press("u")
      wait(250ms)
    }
  }

  _ = look_toward(tab, middle - aim)
  wait(2s)
  look(tab)
  expect color_of(tab, circle(aims[0], 2)).b > 110
  expect is_pool(tab, aims[1])
  expect color_of(tab, stones.filter(place => (place - aims[2]).length() < 3)).r < 115

  // A ring shows where the tool would work.
  expect color_of(tab, circle(middle, 5)).b > 200

  for key in ["i", "i", "i", "i", "o"] { tab.press(key) }
  look(tab)
  left_alone = stones.filter(place => aims.all(used => (place - used).length() > 8))
  expect color_of(tab, left_alone.map(place => middle + (place - middle) * 1.953), most: 80).r > 140
  expect tab.is_visible("Flat")
}
