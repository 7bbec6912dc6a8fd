// The dabs and the trails, read from the page's pixels.
import shading { vec2 }
import test_tabs { wait }
import ../rules/lattice { center_of }
import ../rules/paint { Trail }
import ../scene/rock_look { dab_place }
import ../scene/rocks { resting_place }
import ./helpers/pixels { colors_at, dabs_in_cut, is_ink, is_paint, look }
import ./helpers/places { middle, stones_along, zoomed }
import ./helpers/steps { drag_between, open_field, open_paused, zoom_in }
import ./helpers/visit { Visit }

with test_tabs

test "just the painted stones have dabs, in the field and the cut, in every season until a wash" {
  set_time_limit(20m)
  var visit = Visit(open_field())
  (first, tab) = (copy visit.engine.field, visit.tab)
  painted = stones_along(first, [middle])
  near = stones_along(first, [middle - vec2(8, 0), middle + vec2(8, 0)])
  for key in ["5", "u", "4", "u"] { tab.press(key) }
  zoom = zoom_in(tab, 6)

  for season in 0..5 {
    if season == 4 { tab.press("w") }
    visit.watch(if season == 0 { 1 } else { 22 })
    wanted = if season == 4 { [] } else { painted }
    stones = visit.engine.stones()
    places = near
      .filter(
        id => stones[id].lichen >= first.stones.all[id].lichen
          and stones[id].cell == first.stones.all[id].cell
      )
      .map(id => (id, dab_place(id, stones[id])))
      .filter(((_, place)) => (place.y - middle.y).abs() > 0.3 and (place - middle).length() > 0.9)
    expect places.count(((id, _)) => painted.has(id)) >= 5
      and places.any(((id, _)) => not painted.has(id))
    seen = places.filter(((_, place)) => is_paint(colors_at(tab, [zoomed(place, zoom)])[0]))
    expect seen == places.filter(((id, _)) => wanted.has(id))

    in_cut = dabs_in_cut(tab, visit.engine, wanted)
    expect in_cut.all(((has_dab, should)) => has_dab == should)
    expect in_cut.any(((has_dab, _)) => has_dab) == (season < 4)
  }
}

// How many of the pixels across a trail are inked, at this many cells from its start.
fn width_of(visit: Visit, trail: Trail, travel: F32) -> Int {
  forward = trail.way().normalize_or_zero()
  place = visit.in_view(resting_place(trail.stone, trail.start) + forward * travel)
  across = List.filled_by(9, k => place + forward.rotate(vec2(0, 1)) * F32(k - 4) * 0.22)
  colors_at(visit.tab, across).count(is_ink)
}

test "a trail is a thin arrow from its start to its stone, even over a side, until a jumble" {
  set_time_limit(20m)
  var visit = Visit(open_paused(holding: :paint))
  tab = visit.tab
  visit.jumble()

  // This brings the top of the field to the middle of the view.
  visit.look_aside(-8, -13)
  drag_between(tab, middle + vec2(-12, 1), middle + vec2(12, 1))
  expect visit.engine.brush(visit.center + vec2(-12, 1), visit.center + vec2(12, 1))
  wait(250ms)
  visit.hurry(5)
  visit.zoom_in(6)

  // The paint outlasts the GPU.
  tab.lose_gpu()
  wait(10s)
  look(tab)

  long = visit.engine.trails().filter(trail => trail.way().length() > 2.5)
  over_side = long.filter(trail => (center_of(trail.end).y - center_of(trail.start).y).abs() > 50)
  expect over_side.size >= 3

  // Another trail's dark edge may cross a shaft, so each is tried at two points.
  shafts = long.map(trail => max(width_of(visit, trail, 0.7), width_of(visit, trail, 1.1))).sorted()
  heads = long.map(trail => width_of(visit, trail, trail.way().length() - 0.85)).sorted()
  expect shafts[0] >= 1 and shafts[long.size / 2] <= 2 and heads[long.size / 2] >= 5

  // The rocks are still in the air in this frame.
  tab.press("j")
  look(tab)
  expect long.count(trail => width_of(visit, trail, 0.7) > 0) <= 1
}
