import ./lattice { cell_count }

const lone = 9000

fn ground_of(plot: Plot) -> List<Plot> { List.filled(cell_count, plot) }

// Each cell that stone 0 is sent to from `lone`, in many tries.
fn goals_of_lone(take stones: Stones, before: [Plot], after: [Plot]) -> List<Int> {
  stones.move_unless_blocked(0, lone)
  var rng = random.new(1), found = Set<Int>()
  for _ in 0..300 {
    found.add(goals(stones, before, after, Setting {}, edit rng)[0] - lone)
  }

  found.keys().sorted()
}

test "swelling ground pushes a stone off the dome, and ground at rest doesn't" {
  resting = ground_of(Plot { water: 3000, dome: 500 })
  var swollen = ground_of(Plot { water: 3000, dome: 500, heave: 50 })
  swollen[lone + 1].dome = 300
  expect goals_of_lone(Stones(), resting, swollen) == [0, 1]
  expect goals_of_lone(Stones(), swollen, swollen) == [0]
}

test "where the dome falls away equally, swelling pushes a stone toward other stones" {
  var stones = Stones()
  for k, direction in [Direction.west, :north_west, :south_west] {
    stones.move_unless_blocked(k + 1, neighbor(lone - 1, direction))
  }

  var swollen = ground_of(Plot { water: 3000, heave: 50 })
  swollen[lone].dome = 28
  expect goals_of_lone(stones, ground_of(Plot { water: 3000 }), swollen) == [-1, 0]
}

test "in the thaw a stone slumps toward the dome, but not into its mud" {
  frozen = ground_of(Plot { water: 500, frost: 900 })
  var thawed = ground_of(Plot { water: 500 })
  for direction in Direction.all {
    thawed[neighbor(lone, direction)] = Plot { water: 3000, dome: 200 }
  }

  thawed[lone + 1].water = 500
  expect goals_of_lone(Stones(), frozen, thawed) == [0, 1]
}
