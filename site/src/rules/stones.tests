test "a stone trades places with soil, and loses its lichen" {
  var stones = Stones()
  stones.grow_lichen()
  stones.move_unless_blocked(7, 9000)
  expect stones.is_stony[9000] and not stones.is_stony[7]
  expect stones.all[7] == Stone { cell: 9000, lichen: 0 }
  expect stones.all[8] == Stone { cell: 8, lichen: 1 }
  expect stones.count_around(9001) == 1 and stones.count_around(9000) == 0
}

test "a stone that's pushed against another stays, and keeps its lichen" {
  var stones = Stones()
  stones.grow_lichen()
  stones.move_unless_blocked(7, 8)
  expect stones.all[7] == Stone { cell: 7, lichen: 1 }
}

test "stones that move at once can take each other's cells, and only they lose their lichen" {
  var stones = Stones()
  stones.grow_lichen()
  var goals = stones.all.map(stone => stone.cell)
  (goals[1], goals[2], goals[3], goals[4]) = (2, 1, 4, 9000)
  stones.place_all_on_goals(goals)
  expect stones.all[..6].map(stone => (Int(stone.cell), Int(stone.lichen)))
    == [(0, 1), (2, 0), (1, 0), (4, 0), (9000, 0), (5, 1)]
  expect stones.is_stony[9000] and not stones.is_stony[3]
  expect stones.is_stony.count(stony => stony) == stone_count
}

test "jumbling spreads the stones evenly" {
  var stones = Stones(), rng = random.new(1)
  stones.jumble(edit rng)
  for half in stones.is_stony.chunks(cell_count / 2) {
    expect 2600 < half.count(stony => stony) < 3000
  }
}

test "a stone that's jumbled back to where it lay keeps its lichen, and the rest land bare" {
  var stones = Stones(), rng = random.new(1), stays = 0
  for _ in 0..20 {
    stones.grow_lichen()
    before = copy stones.all
    stones.jumble(edit rng)
    for id, stone in stones.all {
      is_back = stone.cell == before[id].cell
      expect stone.lichen == if is_back { before[id].lichen } else { 0 }
      stays += Int(is_back)
    }
  }

  // In each jumble about four stones are blocked at every throw. In one of five, a stone comes
  // back.
  expect 40 < stays < 130
}
