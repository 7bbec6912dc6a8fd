import shading { vec2 }
import ./field { Field }
import ./lattice { cell_at, way }

fn strewn() -> List<Stone> { Field(1).stones.all }

fn ids_of(paint: Paint) -> List<Int> { paint.dabs.map(dab => Int(dab.stone)) }

fn distance(stone: Stone, place: Vec2) -> F32 { way(place, center_of(stone.cell)).length() }

test "a press paints the stones within 30 cm, nearest first, and another changes nothing" {
  (stones, place) = (strewn(), each(vec2(80, 50), vec2(0.5, 100), vec2(-400, 333)))
  var paint = Paint()
  paint.brush(stones, place, place)
  near = List.filled_by(stone_count, id => id).filter(id => distance(stones[id], place) <= 3)
  expect near.size >= 5 and ids_of(paint) == near.sorted_by(id => distance(stones[id], place))

  before = copy paint.dabs
  paint.brush(stones, place, place)
  expect paint.dabs == before
}

// The plain way, which stops a thousand times to see how near each stone is.
fn least_distances(stones: [Stone], from: Vec2, to: Vec2) -> List<F32> {
  var least = List.filled(stone_count, F32(999))
  for step in 0..=1000 {
    place = from.mix(to, F32(step) / 1000)
    for id, stone in stones { least[id] = min(least[id], distance(stone, place)) }
  }

  least
}

test "one quick stroke misses no stone, and paints no other, even over the field's sides" {
  set_time_limit(2m)
  (from, to) = each(
    (vec2(30, 40), vec2(70, 70)),
    (vec2(170, 100), vec2(120, 100.5)),
    (vec2(3, -60), vec2(-2, 55)),
  )
  var stones = strewn(), paint = Paint()
  paint.brush(stones, from, to)
  expect 80 < paint.dabs.size < 300
  for id, least in least_distances(stones, from, to) {
    if (least - 3).abs() > 0.002 { expect paint.is_on(id) == (least < 3) }
  }
}

test "the paint runs out at 300, on the same stones whether the drag is quick or slow" {
  set_time_limit(2m)
  var stones = strewn(), quick = Paint(), slow = Paint()
  corners = [vec2(10, 10), vec2(140, 20), vec2(20, 80)]
  for leg in 0..2 {
    (from, to) = (corners[leg], corners[leg + 1])
    quick.brush(stones, from, to)
    for step in 0..200 {
      slow.brush(stones, from.mix(to, F32(step) / 200), from.mix(to, F32(step + 1) / 200))
    }
  }

  expect quick.dabs.size == 300 and ids_of(quick).sorted() == ids_of(slow).sorted()
}

fn trail(from: Vec2, to: Vec2) -> Trail {
  Trail { stone: 0, start: cell_at(from), end: cell_at(to) }
}

test "the words count the stones that have shifted, and measure the farthest by the shortest way" {
  still = trail(vec2(5, 0), vec2(5, 0))
  expect describe([still, still]) == "2 painted, 0 shifted"

  // These are 17 cm and 26 cm long, and the second crosses a side.
  (short, over_side) = (trail(vec2(5, 0), vec2(6.5, 0.87)), trail(vec2(1, 0), vec2(-1.5, -0.87)))
  expect describe([short, still]) == "2 painted, 1 shifted, farthest 20 cm"
  expect describe([short, still, over_side]) == "3 painted, 2 shifted, farthest 30 cm"
}

// Paint for a test that chooses its own starts.
pub fn paint_of(dabs: [Dab]) -> Paint { Paint { dabs } }
