// The patterns, on any slope and in any rain. The tests that hold from many seeds come first, and
// then the stricter ones that hold from only some.
import shading { Vec2, vec2 }
import ./field { Field, age }
import ./ground { Setting }
import ./lattice { Cell, Direction, cell_at, cell_count, center_of, neighbor, way }
import ./slope { Slope }

fn sorted_field(seed: Int, setting: Setting) -> Field {
  var field = Field(seed)
  age(edit field, 12, setting)
  field
}

// The patches of cells that walls keep apart, leaving out small gaps.
fn walled_in(is_wall: [Bool]) -> List<List<Cell>> {
  var is_done: List<Bool> = is_wall, found = List<List<Cell>>()
  for start in 0..cell_count {
    var waiting: List<Cell> = [start], patch = List<Cell>()
    while waiting.pop() is some(cell) {
      if is_done[cell] { continue }
      is_done[cell] = true
      patch.push(cell)
      for direction in Direction.all { waiting.push(neighbor(cell, direction)) }
    }

    if patch.size >= 40 { found.push(patch) }
  }

  found
}

// The patches of soil that stones wall off from each other.
fn patches(field: Field) -> List<List<Cell>> { walled_in(field.stones.is_stony) }

// The insides of the rings that are quite closed.
fn rings(field: Field) -> List<List<Cell>> { patches(field).filter(patch => 80 < patch.size < 400) }

// The patches that have no stone in or beside them, so a narrow gap in a wall doesn't join two.
fn clearings(field: Field) -> List<List<Cell>> {
  walled_in(
    List.filled_by(
      cell_count,
      cell => field.stones.is_stony[cell] or field.stones.count_around(cell) > 0,
    )
  )
}

// How many cells are in clearings that have no dome. That's the ground between rings.
fn open_ground(field: Field) -> Int {
  clearings(field)
    .filter(patch => patch.all(cell => field.plots[cell].dome < 1000))
    .sum(patch => patch.size)
}

fn downhill(slope: Slope) -> Vec2 { vec2(F32(slope.x), F32(slope.y)).normalize_or_zero() }

fn across(heading: Vec2) -> Vec2 { vec2(-heading.y, heading.x) }

fn spread(patch: [Cell], heading: Vec2) -> F32 {
  distances = patch.map(cell => way(center_of(patch[0]), center_of(cell)).dot(heading))
  mean = distances.sum() / F32(distances.size)
  distances.sum(distance => (distance - mean).powi(2))
}

// How many times longer the rings are along a heading than across it.
fn stretch(field: Field, heading: Vec2) -> F32 {
  found = rings(field)
  (
    found.sum(ring => spread(ring, heading)) / found.sum(ring => spread(ring, across(heading)))
  ).sqrt()
}

// How many stones have another stone this far away.
fn pairs(field: Field, offset: Vec2) -> Int {
  field.stones.all.count(stone => field.stones.is_stony[cell_at(center_of(stone.cell) + offset)])
}

// Each limit in this first group was met from 24 seeds of 24, so a change that only reshuffles the
// stones should still pass.

test "strewn stones have no pattern" {
  field = Field(each(2..5))
  expect rings(field).is_empty() and clearings(field).size < 3
}

test "on the flat, round rings form with open ground between them, even with no rain" {
  set_time_limit(5m)
  field = sorted_field(each(2..5), Setting { rain: each(0, 50) })
  expect rings(field).size >= 13
  expect 0.85 < stretch(field, vec2(1, 0)) < 1.15
  expect open_ground(field) > 3500
}

test "in heavy rain, the stones make a net that has a dome in each mesh" {
  set_time_limit(5m)
  field = sorted_field(each(2..5), Setting { rain: 100 })
  meshes = clearings(field)
  expect meshes.size >= 17 and meshes.all(mesh => mesh.size < 1600)
  expect meshes.sum(mesh => mesh.size) > 8000
  expect open_ground(field) < 300
}

test "on a gentle slope, rings still close, and stretch downhill whichever way that is" {
  set_time_limit(5m)
  (seed, x, y, rain) = each((2, 50, 0, 50), (3, 0, 50, 50), (4, -35, 35, 50), (5, -48, -13, 0))
  slope = Slope { x, y }
  field = sorted_field(seed, Setting { slope, rain })
  expect rings(field).size >= 8
  expect 1.15 < stretch(field, downhill(slope)) < 2.2
}

test "on a steep slope, rings give way to stripes that run downhill, across the honeycomb too" {
  set_time_limit(5m)
  (seed, x, y, rain) =
    each((2, 0, 100, 50), (3, -71, -71, 50), (4, 97, -26, 50), (5, -26, 97, 0), (6, 71, -71, 100))
  slope = Slope { x, y }
  field = sorted_field(seed, Setting { slope, rain })
  expect rings(field).size < 8
  expect 10 * pairs(field, downhill(slope) * 6) > 18 * pairs(field, across(downhill(slope)) * 6)
}

test "rings that formed on the flat stretch once the ground is tilted" {
  set_time_limit(5m)
  slope = Slope { x: 30, y: 40 }
  var field = sorted_field(5, Setting {})
  age(edit field, 12, Setting { slope })
  expect rings(field).size >= 8
  expect 1.15 < stretch(field, downhill(slope)) < 2.2
}

test "rings that have formed join into a net when the rain is turned up" {
  set_time_limit(5m)
  var field = sorted_field(6, Setting {})
  for _ in 0..2 { age(edit field, 12, Setting { rain: 100 }) }
  meshes = clearings(field)
  expect meshes.size >= 15 and meshes.all(mesh => mesh.size < 2200)
  expect open_ground(field) < 300
}

test "rings that have formed give way to stripes when the ground is tilted steeply" {
  set_time_limit(5m)
  slope = Slope { x: -60, y: 80 }
  var field = sorted_field(7, Setting {})
  age(edit field, 12, Setting { slope })
  expect rings(field).size < 8
  expect 10 * pairs(field, downhill(slope) * 6) > 18 * pairs(field, across(downhill(slope)) * 6)
}

// The rest start from one seed. Their limits on rings and nets are stricter, and only a third to
// two thirds of seeds meet them, since one missing stone opens a wall. If a change fails only
// these, compare many seeds before and after it.

// Six cells in one of the honeycomb's directions.
fn six_cells(direction: Direction) -> Vec2 { vec2(F32(direction.x), F32(direction.y)) * 0.06 }

test "on the flat, strewn stones close into rings that stand apart" {
  set_time_limit(2m)
  expect patches(Field(1)).size == 1

  field = sorted_field(1, Setting {})
  expect rings(field).size >= 20
  expect patches(field).count(patch => patch.size > 6500) == 1

  // Rings have no grain.
  (along, aslant) = (pairs(field, six_cells(:east)), pairs(field, six_cells(:south_east)))
  expect (along - aslant).abs() < along / 5
}

test "heavy rain joins the rings into a net, with no open ground left around them" {
  set_time_limit(2m)
  meshes = patches(sorted_field(1, Setting { rain: 100 }))
  expect meshes.size >= 12 and meshes.all(mesh => mesh.size < 5000)
}

test "on a slope, the stones line up downhill" {
  set_time_limit(2m)
  (down, aslant) =
    each((Direction.east, Direction.south_west), (Direction.south_west, Direction.east))
  field = sorted_field(1, Setting { slope: Slope { x: down.x, y: down.y } })
  expect pairs(field, six_cells(down)) > 2 * pairs(field, six_cells(aslant))
}

test "a field that's left alone for a lifetime keeps its rings, and is still on the move" {
  set_time_limit(5m)
  var field = Field(1)
  age(edit field, 80, Setting {})
  expect patches(field).size >= 15
  expect field.stones.all.count(stone => stone.lichen == 800) > 1000
  expect field.stones.all.count(stone => stone.lichen < 200) > 850
}
