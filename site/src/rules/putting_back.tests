import random
import ./paint { paint_of }

// The stones start side by side, each in the cell of its own number, so stone 500 is walled in.
fn stones_with(moves: [(StoneId, Cell)]) -> Stones {
  var stones = Stones()
  for (id, to) in moves { stones.move_unless_blocked(id, to) }
  stones
}

// The stones that would move, and where to. Each of `starts` is a painted stone and its start.
fn moves_for(stones: Stones, starts: [(StoneId, Cell)]) -> List<(Int, Int)> {
  cells = goals(stones, paint_of(starts.map(((stone, start)) => Dab { stone, start })))
  List
    .filled_by(stone_count, id => (id, Int(cells[id])))
    .filter(((id, cell)) => cell != stones.all[id].cell)
}

fn distance(a: Cell, b: Cell) -> F32 { way(center_of(a), center_of(b)).length() }

test "a shifted stone goes to its start, and no other stone moves" {
  stones = stones_with([(7, 9000)])
  expect moves_for(stones, [(7, 9003), (8, 8)]) == [(7, 9003)]
  expect moves_for(stones, []) == []
}

test "painted stones that lie on each other's starts all get back" {
  expect moves_for(Stones(), [(1, 2), (2, 3), (3, 1), (5, 4), (4, 9000)])
    == [(1, 2), (2, 3), (3, 1), (4, 9000), (5, 4)]
}

test "an unpainted stone on a start goes to the nearest soil that isn't another start" {
  // This leaves soil 10 cm, 20 cm and 40 cm from stone 500.
  stones = stones_with([(501, 9000), (498, 9001), (504, 9002)])
  expect moves_for(stones, [(504, 500)]) == [(500, 501), (504, 500)]
  expect moves_for(stones, [(504, 500), (501, 501)]) == [(500, 498), (501, 501), (504, 500)]
}

test "a stone that's nudged can take the cell that a painted one leaves, even over a side" {
  expect moves_for(Stones(), [(502, 500)]) == [(500, 502), (502, 500)]
  [(0, nudged), (900, 0)] = moves_for(Stones(), [(900, 0)]) else panic("just those two move")
  expect nudged > 18_000 and distance(0, nudged) < 1.1
}

test "a start that's shared goes to the stone that hasn't shifted, or else the first painted" {
  stones = stones_with([(501, 9000), (700, 9001)])
  expect moves_for(stones, [(501, 500), (500, 500)]) == [(501, 501)]

  emptied = stones_with([(501, 9000), (500, 9001)])
  expect moves_for(emptied, [(501, 500), (500, 500)]) == [(500, 501), (501, 500)]
  expect moves_for(emptied, [(500, 500), (501, 500)]) == [(500, 500), (501, 501)]
}

test "with 300 starts in a huddle, each stone has a cell, and none that makes way passes any soil" {
  set_time_limit(5m)
  var stones = Stones(), rng = random.new(each(1, 2)), dabs = List<Dab>()
  stones.jumble(edit rng)
  width = each(1, 12, 40)
  for stone in 0..300 {
    start = (rng.below(width) * 160 + rng.below(width) - 1000).floor_mod(cell_count)
    dabs.push(Dab { stone, start: if stone % 50 == 49 { stones.all[stone].cell } else { start } })
  }

  cells = goals(stones, paint_of(dabs))
  (taken, starts) = (Set.of(cells), Set.of(dabs.map(dab => dab.start)))
  expect taken.size == stone_count
  expect dabs.count(dab => cells[dab.stone] == dab.start) == starts.size

  soil = List.filled_by(cell_count, cell => cell).filter(cell => not taken.has(cell))
  for id, stone in stones.all {
    wanted = if id < 300 { dabs[id].start } else { stone.cell }
    if id >= 300 { expect (cells[id] != wanted) == starts.has(wanted) }
    if cells[id] == wanted { continue }
    went = distance(wanted, cells[id])
    expect soil.all(cell => distance(wanted, cell) > went - 0.001)
  }
}
