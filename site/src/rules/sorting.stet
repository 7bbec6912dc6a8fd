// Where the frost would move each stone. A swelling dome pushes its stones out to the dry ground,
// and in the thaw they slump back toward its soft edge. Between the two, they pack into a ring.
import random { Rng }
import ./ground { Setting }
import ./lattice { Cell, Direction, are_neighbors, cell_count, neighbor }
import ./plot { Plot, is_heaving_or_thawing }
import ./stones { Stones }

// A stone moves if the pushes on it come to more than the friction. They're all measured as a
// difference in the dome's height is. Freezing ground grips a stone too, which keeps stones from
// sliding along a net's walls and into its corners.
const friction = 60
const grip_of_frost = 40
const most_luck = 64
const pull_of_a_stone = 6

// A cell for each stone, which is its own or the next. `before` and `after` are the ground at the
// start and the end of a tick.
pub fn goals(
  stones: Stones,
  before: [Plot],
  after: [Plot],
  setting: Setting,
  edit rng: Rng,
) -> List<Cell> {
  require before.size == cell_count and after.size == cell_count
  claim result.size == stones.all.size
  claim every id, stone in stones.all {
    if result[id] != stone.cell {
      are_neighbors(stone.cell, result[id])
        and is_heaving_or_thawing(before[stone.cell], after[stone.cell])
    }
  }

  stones.all.map(stone => {
    direction = Direction.all[rng.below(6)]
    (from, to) = (stone.cell, neighbor(stone.cell, direction))
    if stones.is_stony[to] { return from }
    push = push_of_ground(before, after, from, to, setting.mire()) else return from
    total = push + pull_of_stones(stones, from, to) + setting.slope.fall(direction) / 4
    if total + rng.below(most_luck) > friction { to } else { from }
  })
}

// It's none if the ground under the stone is at rest.
fn push_of_ground(before: [Plot], after: [Plot], from: Cell, to: Cell, mire: Int) -> Int? {
  drop = after[from].dome - after[to].dome
  if after[from].heave > before[from].heave { return drop - grip_of_frost }
  if after[from].frost < before[from].frost and after[to].water < mire { return -drop }
  none
}

// A stone goes most readily to where it would have more stones beside it. One of those around `to`
// is the stone itself.
fn pull_of_stones(stones: Stones, from: Cell, to: Cell) -> Int {
  (stones.count_around(to) - 1 - stones.count_around(from)) * pull_of_a_stone
}
