// Where the stones lie, and how much lichen each has. Every cell without a stone is soil. Other
// modules can only change the stones through these methods, so the rules here hold whatever they
// do.
import random { Rng }
import ./lattice { Cell, Direction, cell_count, neighbor }

pub const stone_count = 5600
pub const full_lichen = 800

pub type StoneId = Int where 0 <= it < stone_count
pub type Lichen = Int where 0 <= it <= full_lichen
pub data Stone { cell: Cell, lichen: Lichen = 0 }

pub type Stones { pub readonly all: List<Stone>, pub readonly is_stony: List<Bool> }
  where all.size == stone_count and is_stony.size == cell_count
  // Neither the count of stony cells nor the count of soil cells ever changes.
  claim @is_stony.count(stony => stony) == stone_count
  claim @is_stony.count(stony => not stony) == cell_count - stone_count
  // Each stone has a stony cell to itself.
  claim every id in 0..stone_count { @is_stony[@all[id].cell] }
  claim every a in 0..stone_count {
    every b in 0..stone_count { a == b or @all[a].cell != @all[b].cell }
  }

// Bare stones, side by side in the first cells.
pub fn Stones.new() -> Stones {
  Stones {
    all: List.filled_by(stone_count, id => Stone { cell: id }),
    is_stony: List.filled(stone_count, true) + List.filled(cell_count - stone_count, false),
  }
}

pub fn Stones.count_around(self, cell: Cell) -> Int {
  Direction.all.count(direction => @is_stony[neighbor(cell, direction)])
}

// The stone trades places with the soil at `to`, which rubs its lichen off. If there's a stone
// there, nothing happens.
pub fn Stones.move_unless_blocked(edit self, id: StoneId, to: Cell) {
  claim @all[id] == (if old @is_stony[to] { old @all[id] } else { Stone { cell: to, lichen: 0 } })
  claim every other in 0..stone_count { other == id or @all[other] == (old @all)[other] }
  claim only_moved_stones_are_rubbed_bare(old self, self, 0)

  if @is_stony[to] { return }
  @is_stony[@all[id].cell] = false
  @is_stony[to] = true
  @all[id] = Stone { cell: to }
}

// Moves each stone in turn to its goal. One that finds a stone there stays where it is.
pub fn Stones.move_each_unless_blocked(edit self, goals: [Cell]) {
  require goals.size == stone_count
  claim every id, before in old @all {
    @all[id] == before or @all[id] == Stone { cell: goals[id], lichen: 0 }
  }

  claim only_moved_stones_are_rubbed_bare(old self, self, 0)

  for id in 0..stone_count { @move_unless_blocked(id, goals[id]) }
}

// Every stone gets to its goal. They're all lifted first, so one may take a cell that another is
// leaving.
pub fn Stones.place_all_on_goals(edit self, goals: [Cell]) {
  proved require gives_each_stone_a_cell(goals)
  claim every id in 0..stone_count { @all[id].cell == goals[id] }
  claim only_moved_stones_are_rubbed_bare(old self, self, 0)

  @is_stony = List.filled(cell_count, false)
  for id, goal in goals {
    invariant @is_stony.count(stony => stony) == id
    invariant @is_stony.count(stony => not stony) == cell_count - id
    invariant every k in 0..stone_count { @is_stony[goals[k]] == (k < id) }
    invariant every k, before in old @all {
      @all[k] == if k < id and goals[k] != before.cell { Stone { cell: goals[k] } } else { before }
    }

    @is_stony[goal] = true
    if goal != @all[id].cell { @all[id] = Stone { cell: goal } }
  }
}

pub spec fn gives_each_stone_a_cell(goals: [Cell]) -> Bool {
  goals.size == stone_count and every a in 0..stone_count {
    every b in 0..stone_count { a == b or goals[a] != goals[b] }
  }
}

// Throws the stones all over the field. A stone can't land on another, so it takes a few throws of
// each before no trace of the old pattern is left.
pub fn Stones.jumble(edit self, edit rng: Rng) {
  claim only_moved_stones_are_rubbed_bare(old self, self, 0)

  before = copy @all
  for _ in 0..6 {
    invariant every k in 0..stone_count { @all[k] == before[k] or @all[k].lichen == 0 }

    for id in 0..stone_count { @move_unless_blocked(id, rng.below(cell_count)) }
  }

  // To anyone watching, a stone that ends up where it began hasn't moved.
  for id, edit stone in @all {
    if stone.cell == before[id].cell { stone.lichen = before[id].lichen }
  }
}

pub fn Stones.grow_lichen(edit self, growth: Lichen = 1) {
  claim every id, before in old @all {
    @all[id].cell == before.cell and @all[id].lichen == min(before.lichen + growth, full_lichen)
  }

  for edit stone in @all { stone.lichen = min(stone.lichen + growth, full_lichen) }
}

// A stone that's in a new cell is bare, and any other has the lichen that it had, plus `growth`.
pub spec fn only_moved_stones_are_rubbed_bare(before: Stones, after: Stones, growth: Int) -> Bool {
  every id in 0..stone_count {
    if after.all[id].cell == before.all[id].cell {
      after.all[id].lichen == min(before.all[id].lichen + growth, full_lichen)
    } else {
      after.all[id].lichen == 0
    }
  }
}

// Whatever that rule says, a stone that has lost any lichen is no longer where it was.
pub proof fn still_stones_keep_lichen(before: Stones, after: Stones, growth: Lichen) {
  claim if only_moved_stones_are_rubbed_bare(before, after, growth) {
    every id in 0..stone_count {
      after.all[id].lichen >= before.all[id].lichen or after.all[id].cell != before.all[id].cell
    }
  }
}
