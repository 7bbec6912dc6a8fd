// What Scatter, Sweep, Water and Jumble do to the field.
import shading { Vec2, vec2 }
import test_tabs { BrowserTab, css, wait }
import ../engine { first_field }
import ../rules/ground { Setting }
import ../rules/lattice
import ./helpers/pixels { color_of, colors_at, is_blue, look }
import ./helpers/places { best_near, circle, count_within, soil_where, stones_where }
import ./helpers/steps { drag_along, open_field, open_paused, page, point_at_place }
import ./helpers/visit { Visit }
import ./helpers/words { tally }

with test_tabs

fn hold(tab: BrowserTab, tool: Str, place: Vec2, time: Duration) {
  tab.click(tool)
  point_at_place(tab, place)
  tab.pointer_down()
  wait(time)
  tab.pointer_up()
}

test "each tool works under the pointer, where a ring shows its reach" {
  set_time_limit(5m)
  field = first_field()
  (moss, stones) = (soil_where(field, plot => plot.water < 600), stones_where(field, _ => true))
  open_moss = best_near(vec2(40, 30), moss, place => -count_within(stones, place))
  more_moss = best_near(vec2(120, 30), moss, place => -count_within(stones, place))
  stony_wall = best_near(vec2(80, 45), stones, place => count_within(stones, place))
  wall_stones = stones.filter(place => (place - stony_wall).length() < 3)
  tab = open_field()
  tab.click("Pause")
  look(tab)
  expect color_of(tab, circle(open_moss, 2) + circle(more_moss, 2)).b < 70
  expect color_of(tab, wall_stones).r > 140

  hold(tab, "Scatter", open_moss, 3s)
  hold(tab, "Water", more_moss, 1s)
  hold(tab, "Sweep", stony_wall, 0s)
  wait(2s)
  look(tab)
  expect color_of(tab, circle(open_moss, 2)).b > 110
  pool = color_of(tab, circle(more_moss, 2))
  expect pool.b > pool.r + 30
  expect color_of(tab, wall_stones).r < 115
  expect color_of(tab, circle(stony_wall, 5)).b > 200
}

test "jumbling strews bare stones about, and then rings and lichen come back" {
  set_time_limit(20m)
  var visit = Visit(open_paused())
  (tab, before) = (visit.tab, visit.engine.stones())
  was_open = Set.of(soil_where(visit.engine.field, plot => plot.water < 600).map(lattice.cell_at))
  tab.click("Jumble")
  visit.engine.jumble(Setting {})
  wait(3s)
  look(tab)
  jumbled = visit.engine.field
  expect color_of(tab, stones_where(jumbled, stone => was_open.has(stone.cell))).b > 140
  were_oldest = List.filled_by(before.size, id => id).filter(id => before[id].lichen > 480)
  rubbed = color_of(tab, were_oldest.map(id => lattice.center_of(jumbled.stones.all[id].cell)))
  expect rubbed.r < rubbed.b + 20

  visit.hurry(9)
  wait(3s)
  look(tab)
  field = visit.engine.field

  // Lichen grows in spots, so a few stones would give a noisy mean.
  stillest = color_of(tab, stones_where(field, stone => stone.lichen > 400), most: 300)
  expect stillest.r > stillest.b + 35
  pool = color_of(tab, soil_where(field, plot => plot.water > 7000))
  expect pool.b > pool.r + 30
}

test "on a tilted field, water lands under the finger that pours it" {
  set_time_limit(5m)
  tab = open_paused(holding: :tool(:water))
  for _ in 0..4 { tab.press("right") }
  under_finger = circle(vec2(26, 43), 2)
  look(tab)
  expect not colors_at(tab, under_finger).any(is_blue)

  tab.finger_down(css("canvas"), 75.0, 167.0)
  wait(2s)
  tab.finger_up()
  look(tab)

  // Stones stand out of the water at the other places.
  expect colors_at(tab, under_finger).count(is_blue) >= 3
}

test "a second of Scatter throws as many stones at any frame rate, and more than a click does" {
  set_time_limit(10m)
  (frame_rate, time, count) = each((4, 1s, 65), (20, 1s, 65), (4, 0s, 37))
  tab = open_paused(screen: :large)
  tab.set_frame_rate(frame_rate)
  wait(250ms)
  tab.point_at(page(), 270.0, 200.0)
  tab.pointer_down()
  wait(time)
  tab.pointer_up()
  tab.press("5")
  drag_along(tab, 230.0, 310.0, 200.0)
  expect tally(tab) == "{count} painted, 0 shifted"
}
