// What a hand can do to the field. No tool makes or destroys a stone, so the ones that move stones
// only choose a goal for each, as the frost does.
import math { tau }
import random { Rng }
import shading { Vec2, direction }
import ./lattice { Cell, cell_at, center_of, way }
import ./stones { StoneId, Stones, stone_count }

// `reach` is the radius that a tool works in, in cells.
pub table Tool | label: Str | reach: F32 {
  scatter      | "Scatter"  | 6
  sweep        | "Sweep"    | 5
  water        | "Water"    | 6
}

const handful = 5

// Throws a few stones from elsewhere into the hand's reach.
pub fn scattered(stones: Stones, hand: Vec2, edit rng: Rng) -> List<Cell> {
  var goals = stones.all.map(stone => stone.cell)
  for _ in 0..handful {
    (turn, spread) = rng.float32_pair()
    id = loose_stone(stones, edit rng)
    goals[id] = cell_at(hand + direction(turn * tau) * spread.sqrt() * Tool.scatter.reach)
  }

  goals
}

// The barest of a few, which spares most of the old lichen.
fn loose_stone(stones: Stones, edit rng: Rng) -> StoneId {
  List.filled_by(6, _ => rng.below(stone_count)).min_by(id => stones.all[id].lichen)
    else panic("there are six to choose from")
}

// Pushes each stone that's in reach straight out, to the first soil beyond it.
pub fn swept(stones: Stones, hand: Vec2) -> List<Cell> {
  stones.all.map(stone => {
    away = way(hand, center_of(stone.cell))
    if away.length() >= Tool.sweep.reach { return stone.cell }
    outward = direction(away.y.atan2(away.x))
    for beyond in 1..=10 {
      goal = cell_at(hand + outward * (Tool.sweep.reach + F32(beyond)))
      if not stones.is_stony[goal] { return goal }
    }

    stone.cell
  })
}

// The water that one splash gives a cell.
pub fn splash(cell: Cell, hand: Vec2) -> Int {
  nearness = 1 - way(hand, center_of(cell)).length_squared() / Tool.water.reach.powi(2)
  (nearness * 1500).to_int_clamped(0, 1500)
}
