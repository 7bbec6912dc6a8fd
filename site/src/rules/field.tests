import ./lattice { Direction }
import ./patterns { walled_in }
import ./slope { Slope }

fn aged(years: Int, setting: Setting) -> Field {
  var field = Field(1)
  for _ in 0..years * ticks_in_year { field.step(setting) }
  field
}

// The sizes of the patches of soil that stones wall off from each other, apart from small gaps.
fn patches(stones: Stones) -> List<Int> {
  walled_in(stones.is_stony).map(patch => patch.size).sorted()
}

// How many stones have another stone this many cells away.
fn pairs(stones: Stones, direction: Direction, distance: Int) -> Int {
  stones.all.count(
    stone => stones.is_stony[(stone.cell + direction.stride * distance) % cell_count]
  )
}

test "on the flat, strewn stones close into rings that stand apart" {
  set_time_limit(2m)
  expect patches(Field(1).stones).size == 1

  stones = aged(12, Setting {}).stones
  sizes = patches(stones)
  expect sizes.count(size => 80 < size < 400) >= 20
  expect sizes.count(size => size > 6500) == 1

  // Rings have no grain.
  (along, across) = (pairs(stones, :east, 6), pairs(stones, :south_east, 6))
  expect (along - across).abs() < along / 5
}

test "heavy rain joins the rings into a net, with no open ground left around them" {
  set_time_limit(2m)
  sizes = patches(aged(12, Setting { rain: 100 }).stones)
  expect sizes.size >= 12 and sizes.all(size => size < 5000)
}

test "on a slope, the stones line up downhill" {
  set_time_limit(2m)
  (down, across) =
    each((Direction.east, Direction.south_west), (Direction.south_west, Direction.east))
  stones = aged(12, Setting { slope: Slope { x: down.x, y: down.y } }).stones
  expect pairs(stones, down, 6) > 2 * pairs(stones, across, 6)
}

test "a stone's lichen counts the warm ticks since it last moved" {
  set_time_limit(2m)
  var field = Field(2), expected = List.filled(field.stones.all.size, 0)
  for tick in 0..4 * 96 {
    before = copy field.stones.all
    field.step(Setting {})
    for id, stone in field.stones.all {
      if tick % 96 > 48 { expected[id] += 1 }
      if stone.cell != before[id].cell { expected[id] = 0 }
    }
  }

  expect field.stones.all.map(stone => Int(stone.lichen)) == expected
  expect expected.has(4 * 47) and expected.any(lichen => lichen < 47)
}

test "a field that's left alone for a lifetime keeps its rings, and is still on the move" {
  set_time_limit(5m)
  stones = aged(80, Setting {}).stones
  expect patches(stones).size >= 15
  expect stones.all.count(stone => stone.lichen == 800) > 1000
  expect stones.all.count(stone => stone.lichen < 200) > 850
}

// The claim only compares cells that start level, so this shows that a running field has some.
test "each autumn's first frost goes deeper in every stone than in any soil" {
  set_time_limit(2m)
  var field = aged(each(0, 2), Setting {})
  field.step(Setting {})
  was_stony = copy field.stones.is_stony
  field.step(Setting {})
  for cell, plot in field.plots {
    expect plot.frost == if was_stony[cell] { 121 } else { 22 }
  }
}
