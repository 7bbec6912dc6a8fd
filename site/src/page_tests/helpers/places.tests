// Places on the field, and where the window shows them. The rules are repeatable, so a test can run
// them itself to learn what should be drawn where.
import shading { Vec2, vec2 }
import ../../engine { first_field }
import ../../rules/field { Field }
import ../../rules/ground { Setting }
import ../../rules/lattice { center_of, way }
import ../../rules/plot { Plot }
import ../../rules/stones { Stone, stone_count }
import ../../scene/flowers

// In this window the view is 88.46 cells high, and the field's middle is in the middle.
pub const middle = vec2(80.25, 50.23)
const window_size = vec2(640, 400)
const pixels_in_cell: F32 = 400 / 88.46

pub fn pixel_of(place: Vec2) -> Vec2 { (place - middle) * pixels_in_cell + window_size / 2 }

pub fn is_in_view(place: Vec2) -> Bool {
  (pixel_of(place) / window_size - 0.5).max_abs_component() < 0.45
}

// Where in the first view to look for a place, after zooming in.
pub fn zoomed(place: Vec2, zoom: F32) -> Vec2 { middle + (place - middle) * zoom }

// The field that the page has after this many ticks.
pub fn field_after(ticks: Int, setting: Setting = Setting {}) -> Field {
  var field = first_field()
  for _ in 0..ticks { field.step(setting) }
  field
}

pub fn stones_where(field: Field, is_wanted: fn(Stone) -> Bool) -> List<Vec2> {
  field.stones.all.filter(is_wanted).map(stone => center_of(stone.cell))
}

// Only soil that has no stone beside it counts, since a rock may overhang its cell. Nor does soil
// that may have a flower.
pub fn soil_where(field: Field, is_wanted: fn(Plot) -> Bool) -> List<Vec2> {
  flowery = Set.of(flowers.sown().map(flower => lattice.cell_at(flower.place)))
  List
    .filled_by(lattice.cell_count, cell => cell)
    .filter(cell => not field.stones.is_stony[cell] and field.stones.count_around(cell) == 0)
    .filter(cell => is_wanted(field.plots[cell]) and not flowery.has(cell))
    .map(cell => center_of(cell))
}

// The stones that are within 30 cm of a path, found by stopping every centimeter along it.
pub fn stones_along(field: Field, path: [Vec2]) -> List<Int> {
  var stops: List<Vec2> = [path[0]]
  for k in 1..path.size {
    count = ((path[k] - path[k - 1]).length() * 10).to_int_clamped()
    for stop in 1..=count { stops.push(path[k - 1].mix(path[k], F32(stop) / F32(count))) }
  }

  List.filled_by(stone_count, id => id).filter(id => {
    place = center_of(field.stones.all[id].cell)
    stops.any(stop => way(stop, place).length() <= 3)
  })
}

pub fn circle(center: Vec2, radius: F32) -> List<Vec2> {
  List.filled_by(12, k => center + shading.direction(F32(k) * 0.52) * radius)
}

pub fn count_within(places: [Vec2], center: Vec2) -> Int {
  places.count(place => (place - center).length() < 3.5)
}

pub fn best_near(center: Vec2, places: [Vec2], score: fn(Vec2) -> Int) -> Vec2 {
  places.filter(place => (place - center).length() < 16).max_by(score) else panic("none is near")
}

// The moss with the fewest stones round it, near each of these places.
pub fn open_moss_near(centers: [Vec2]) -> List<Vec2> {
  field = first_field()
  (moss, stones) = (soil_where(field, plot => plot.water < 600), stones_where(field, _ => true))
  centers.map(center => best_near(center, moss, place => -count_within(stones, place)))
}
