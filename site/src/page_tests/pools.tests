// The pools' shores, read from the page's pixels.
import math { tau }
import shading { Vec2, cos, direction, vec2 }
import test_tabs { wait }
import ../engine { first_field }
import ../rules/field { Field }
import ../rules/lattice { cell_at, cell_count, center_of }
import ./helpers/pixels { colors_at, look }
import ./helpers/places { is_in_view, stones_where, zoomed }
import ./helpers/steps { open_field, zoom_in }

with test_tabs

const spokes = 36

fn spoke(number: Int) -> Vec2 { direction(F32(number) * tau / spokes) }

// How far the shore is from a place in a pool, along each spoke.
fn shore_around(middle: Vec2, is_wet: fn(Vec2) -> Bool) -> List<F32> {
  List.filled_by(spokes, number => {
    var distance: F32 = 0
    for stride in [F32(0.8), 0.2, 0.05] {
      while distance < 7 and is_wet(middle + spoke(number) * (distance + stride)) {
        distance += stride
      }
    }

    distance
  })
}

fn points_of(shore: [F32]) -> List<Vec2> { List.filled_by(spokes, k => spoke(k) * shore[k]) }

fn mean(shore: [F32]) -> F32 { shore.sum() / spokes }

// Where a pool's center is, measured from the place where its spokes meet.
fn center(shore: [F32]) -> Vec2 {
  var total = Vec2.zero()
  for point in points_of(shore) { total += point }
  total * 2 / spokes
}

// The honeycomb's hexagons have upright sides. This is 1 for a shore that always runs along one of
// their six sides, and about 0 for one that runs any way.
fn likeness_to_hexagon(shore: [F32]) -> F32 {
  points = points_of(shore)
  reaches = List.filled_by(spokes, k => points[(k + 2) % spokes] - points[k])
  reaches.sum(reach => reach.length() * cos(6 * reach.x.atan2(reach.y)))
    / reaches.sum(reach => reach.length())
}

fn is_flooded(field: Field, place: Vec2) -> Bool { field.plots[cell_at(place)].water > 5000 }

// The highest cell of each dome that has a pool on it.
fn pool_middles(field: Field) -> List<Vec2> {
  flooded = List
    .filled_by(cell_count, cell => cell)
    .filter(cell => field.plots[cell].water > 6000)
    .sorted_by(cell => -field.plots[cell].dome)
  var middles = List<Vec2>()
  for place in flooded.map(center_of) {
    if middles.all(other => (other - place).length() > 10) { middles.push(place) }
  }

  middles
}

test "the pools lie where the water is, and their shores aren't hexagons" {
  set_time_limit(10m)
  (field, tab) = (first_field(), open_field())
  tab.click("Pause")
  zoom = zoom_in(tab, 1)
  look(tab)

  // A stone in a pool would be taken for its shore.
  middles = pool_middles(field)
    .filter(middle => [0, 9, 18, 27].all(k => is_in_view(zoomed(middle + spoke(k) * 7, zoom))))
    .filter(middle => stones_where(field, _ => true).all(stone => (stone - middle).length() > 4))
  expect middles.size >= 5
  for middle in middles {
    water = shore_around(middle, place => is_flooded(field, place))
    drawn = shore_around(middle, place => {
      color = colors_at(tab, [zoomed(place, zoom)])[0]
      color.b > color.r
    })

    expect (mean(drawn) - mean(water)).abs() < 0.5
    expect (center(drawn) - center(water)).length() < 0.75
    expect likeness_to_hexagon(drawn) < 0.25
  }
}

// Where the opening field's snowbank has just melted. Its mud meets open moss to the south-east.
const snowbank = vec2(65.3, 39)

fn spread(numbers: [F32]) -> F32 { (numbers.max() else 0) - (numbers.min() else 0) }

test "the mud that meltwater leaves is where the water is, and its edge is ragged and soft" {
  set_time_limit(10m)
  (field, tab) = (first_field(), open_field())
  tab.click("Pause")
  for key in ["left", "left", "left", "up", "up"] { tab.press("shift+{key}") }
  zoom = zoom_in(tab, 5)

  // The fox has gone by then.
  wait(8s)
  look(tab)
  var damp = List<F32>(), drawn = List<F32>(), blends = List<F32>()
  for degrees in 10..=100 by 5 {
    places =
      List.filled_by(40, k => snowbank + direction(F32(degrees) * tau / 360) * (3.8 + F32(k) / 10))
    colors = colors_at(tab, places.map(place => zoomed(place + vec2(12, 8), zoom)))
    damp.push(F32(places.count(place => field.plots[cell_at(place)].water > 1000)) / 10)
    drawn.push(F32(colors.count(color => color.r > color.g)) / 10)
    blends.push(F32(colors.count(color => -12 < color.r - color.g < 14)) / 10)
  }

  expect (drawn.sum() - damp.sum()).abs() / F32(drawn.size) < 0.5
  expect spread(drawn) > 1.3 and blends.sum() / F32(blends.size) > 0.5
}
