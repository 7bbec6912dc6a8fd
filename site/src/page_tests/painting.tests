// Painting, as a visitor does it.
import shading { vec2 }
import test_tabs { TestColor, wait }
import ../engine { first_field }
import ../rules/field { Field }
import ../rules/lattice { center_of, way }
import ./helpers/pixels { colors_at, look }
import ./helpers/places { middle, pixel_of, stones_along }
import ./helpers/steps { drag_between, field_canvas, open_field, open_paused }
import ./helpers/visit { Visit }
import ./helpers/words { tally }

with test_tabs

test "U paints the stones within 30 cm of the middle, U again does nothing, and W washes them" {
  set_time_limit(10m)
  (tab, count) = (open_paused(holding: :paint), stones_along(first_field(), [middle]).size)
  expect tally(tab) == "" and count > 5
  for _ in 0..2 {
    tab.press("u")
    expect tally(tab) == "{count} painted, 0 shifted"
  }

  tab.press("w")
  expect tally(tab) == "" and not tab.is_visible("Wash off")

  // Keys that come in the same frame still work in order, and each with its own tool.
  for key in ["u", "w"] { tab.press(key) }
  expect tally(tab) == ""
  for key in ["w", "u", "2"] { tab.press(key) }
  expect tally(tab) == "{count} painted, 0 shifted"
  tab.reload()
  expect tally(tab) == ""
}

// `starts` has the cell where each of those stones' trails starts.
fn words_for(field: Field, ids: [Int], starts: [Int]) -> Text {
  lengths = List
    .filled_by(
      ids.size,
      k => way(center_of(starts[k]), center_of(field.stones.all[ids[k]].cell)).length(),
    )
    .filter(length => length > 0)
  counts = "{ids.size} painted, {lengths.size} shifted"
  farthest = lengths.max() else return counts
  "{counts}, farthest {F64(farthest).to_fixed(0)}0 cm"
}

fn cells_of(field: Field, ids: [Int]) -> List<Int> { ids.map(id => Int(field.stones.all[id].cell)) }

test "the words follow a painted line through ten years, a sweep and a jumble" {
  set_time_limit(20m)
  var visit = Visit(open_paused(holding: :paint))
  (tab, from, to) = (visit.tab, vec2(50, 40), vec2(90, 70))
  visit.jumble()
  drag_between(tab, from, to)
  ids = stones_along(visit.engine.field, [from, to])
  var starts = cells_of(visit.engine.field, ids)
  expect tally(tab) == "{ids.size} painted, 0 shifted"

  visit.hurry(10)
  aged = cells_of(visit.engine.field, ids)
  after_frost = tally(tab)
  expect after_frost == words_for(visit.engine.field, ids, starts)
  expect List.filled_by(ids.size, k => k).count(k => aged[k] != starts[k]) > ids.size * 3 / 4

  tab.press("2")
  spot = center_of(aged[0]) + vec2(0.2, 0.3)
  drag_between(tab, spot, spot)
  for _ in 0..6 { visit.engine.use(:sweep, spot) }
  for k, cell in cells_of(visit.engine.field, ids) {
    if cell != aged[k] { starts[k] = cell }
  }

  expect tally(tab) == words_for(visit.engine.field, ids, starts) and tally(tab) != after_frost
  tab.click("Jumble")
  expect tally(tab) == "{ids.size} painted, 0 shifted"
}

test "the paint runs out at 300, and works again after it's washed off" {
  set_time_limit(10m)
  tab = open_paused(holding: :paint)
  drag_between(tab, vec2(15, 40), vec2(100, 40))
  expect tally(tab).ends_with("painted, 0 shifted")
  for y in [50, 60] { drag_between(tab, vec2(45, F32(y)), vec2(145, F32(y))) }
  expect tally(tab) == "300 painted, 0 shifted The paint has run out."
  tab.click("Wash off")
  tab.press("u")
  expect tally(tab) == "{stones_along(first_field(), [middle]).size} painted, 0 shifted"
}

test "a quick finger paints every bend of its path, a pinch paints nothing, and nor does a hover" {
  set_time_limit(10m)
  (tab, path) = (open_paused(holding: :paint), [vec2(50, 40), vec2(70, 60), vec2(90, 40)])
  for place in path {
    tab.point_at(field_canvas(), F64(pixel_of(place).x), F64(pixel_of(place).y))
  }

  tab.finger_down(field_canvas(), 320.0, 200.0)
  tab.finger_down(field_canvas(), 400.0, 200.0, finger: 2)
  wait(500ms)
  tab.finger_up()
  tab.finger_up(finger: 2)
  expect tally(tab) == ""

  tab.finger_down(field_canvas(), F64(pixel_of(path[0]).x), F64(pixel_of(path[0]).y))
  for place in path[1..] {
    tab.finger_move(field_canvas(), F64(pixel_of(place).x), F64(pixel_of(place).y))
  }

  tab.finger_up()
  expect tally(tab) == "{stones_along(first_field(), path).size} painted, 0 shifted"
}

test "a pointer that's held still paints the ground that the keys move under it" {
  set_time_limit(10m)
  tab = open_paused(holding: :paint)
  tab.point_at(field_canvas(), 320.0, 200.0)
  tab.pointer_down()
  for _ in 0..5 { tab.press("shift+right") }
  count = stones_along(first_field(), [middle, middle + vec2(20, 0)]).size
  expect tally(tab) == "{count} painted, 0 shifted"
}

// The picture after five years, with a scatter, a watering and a jumble at set ticks.
fn picture_after_five_years(is_watched: Bool) -> List<TestColor> {
  tab = open_field()
  tab.click("Hurry")
  for quarter in 0..20 {
    if is_watched {
      place = vec2(40 + F32(quarter) * 3, 52)
      for tool in ["4", "5"] {
        tab.press(tool)
        drag_between(tab, place, place + vec2(10, 12))
        tab.press("u")
      }
    }

    if quarter is 2 | 7 | 13 {
      for key in [if quarter == 7 { "3" } else { "1" }, "u"] { tab.press(key) }
    }

    if quarter == 5 { tab.press("j") }
    wait(250ms)
    if is_watched and quarter % 3 == 1 {
      for key in ["w", "escape"] { tab.press(key) }
    }
  }

  for key in ["p", "1"] { tab.press(key) }
  tab.point_at(field_canvas(), 320.0, 200.0)
  wait(5s)
  look(tab)
  colors = colors_at(tab, List.filled_by(600, k => center_of(k * 31)))
  tab.close()
  colors
}

test "a visitor who digs and paints ends up with the same picture as one who doesn't" {
  set_time_limit(20m)
  (watched, left_alone) = (picture_after_five_years(true), picture_after_five_years(false))

  // The fox has shied from the pointer, so it may cover a place in each picture.
  expect watched.size > 300
  expect List.filled_by(watched.size, k => k).count(k => watched[k] != left_alone[k]) <= 4
}
