// The dabs and the trails, read from the page's pixels.
import shading { vec2 }
import test_tabs { BrowserTab, wait }
import ../engine { Engine, first_field }
import ../rules/ground { Setting }
import ../rules/lattice { center_of }
import ../rules/paint { Trail }
import ../scene/rocks { dab_place, resting_place }
import ./helpers/pixels { colors_at, dabs_in_cut, is_ink, is_paint, look }
import ./helpers/places { middle, stones_along, zoomed }
import ./helpers/steps { drag_between, open_field, zoom_in }

with test_tabs

test "just the painted stones have dabs, in the field and the cut, in every season until a wash" {
  set_time_limit(20m)
  var engine = Engine()
  (first, tab) = (first_field(), open_field())
  painted = stones_along(first, [middle])
  near = stones_along(first, [middle - vec2(8, 0), middle + vec2(8, 0)])
  for key in ["5", "u", "4", "u"] { tab.press(key) }
  zoom = zoom_in(tab, 6)

  for season in 0..5 {
    ticks = if season == 0 { 1 } else { 22 }
    if season == 4 { tab.press("w") }
    wait(250ms * (ticks - 1))
    look(tab)
    for _ in 0..ticks { engine.step(Setting {}) }
    wanted = if season == 4 { [] } else { painted }
    stones = engine.stones()
    places = near
      .filter(
        id => stones[id].lichen >= first.stones.all[id].lichen
          and stones[id].cell == first.stones.all[id].cell
      )
      .map(id => (id, dab_place(id, stones[id])))
      .filter(((_, place)) => (place.y - middle.y).abs() > 0.3 and (place - middle).length() > 0.9)
    expect places.count(((id, _)) => painted.has(id)) >= 5
      and places.any(((id, _)) => not painted.has(id))
    seen = places.filter(((_, place)) => is_paint(colors_at(tab, [zoomed(place, zoom)])[0]))
    expect seen == places.filter(((id, _)) => wanted.has(id))

    in_cut = dabs_in_cut(tab, engine, wanted)
    expect in_cut.all(((has_dab, should)) => has_dab == should)
    expect in_cut.any(((has_dab, _)) => has_dab) == (season < 4)
  }
}

// The top of the field is in the middle of this view.
const top_side = vec2(48.25, -1.77)

// How many of the pixels across a trail are inked, at this many cells from its start.
fn width_of(tab: BrowserTab, trail: Trail, travel: F32, zoom: F32) -> Int {
  forward = trail.way().normalize_or_zero()
  place = middle
    + lattice.way(top_side, resting_place(trail.stone, trail.start) + forward * travel) * zoom
  across = List.filled_by(9, k => place + forward.rotate(vec2(0, 1)) * F32(k - 4) * 0.22)
  colors_at(tab, across).count(is_ink)
}

test "a trail is a thin arrow from its start to its stone, even over a side, until a jumble" {
  set_time_limit(20m)
  var engine = Engine()
  tab = open_field()
  for key in ["p", "j", "5"] { tab.press(key) }
  for _ in 0..13 { tab.press("shift+up") }
  for _ in 0..8 { tab.press("shift+left") }
  drag_between(tab, middle + vec2(-12, 1), middle + vec2(12, 1))
  wait(250ms)
  tab.click("Hurry")
  wait(5s)
  tab.click("Pause")
  zoom = zoom_in(tab, 6)

  // The paint outlasts the GPU.
  tab.lose_gpu()
  wait(10s)
  look(tab)

  engine.jumble(Setting {})
  expect engine.brush(top_side + vec2(-12, 1), top_side + vec2(12, 1))
  for _ in 0..5 * 96 { engine.step(Setting {}) }
  long = engine.trails().filter(trail => trail.way().length() > 2.5)
  over_side = long.filter(trail => (center_of(trail.end).y - center_of(trail.start).y).abs() > 50)
  expect over_side.size >= 3

  // Another trail's dark edge may cross a shaft, so each is tried at two points.
  shafts = long
    .map(trail => max(width_of(tab, trail, 0.7, zoom), width_of(tab, trail, 1.1, zoom)))
    .sorted()
  heads = long.map(trail => width_of(tab, trail, trail.way().length() - 0.85, zoom)).sorted()
  expect shafts[0] >= 1 and shafts[long.size / 2] <= 2 and heads[long.size / 2] >= 5

  // The rocks are still in the air in this frame.
  tab.press("j")
  look(tab)
  expect long.count(trail => width_of(tab, trail, 0.7, zoom) > 0) <= 1
}
