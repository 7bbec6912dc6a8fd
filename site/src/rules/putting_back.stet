// Where each stone goes when the painted ones are put back. A start may have been taken since its
// stone left it, and no two stones can share a cell, so some have to make way.
import ./lattice { Cell, cell_count, center_of, way }
import ./paint { Dab, Paint }
import ./stones { Stone, StoneId, Stones, gives_each_stone_a_cell, stone_count }

// The cell that a stone should be in, and whether it has the best right to that cell.
data Wish { cell: Cell, is_granted: Bool }

pub fn goals(stones: Stones, paint: Paint) -> List<Cell> {
  claim gives_each_stone_a_cell(result)
  claim returns_the_painted(paint.dabs, stones.all, result)

  settle(List.filled_by(stone_count, id => wish_of(id, stones.all, paint.dabs)))
}

// `goals` has the cell where each stone ends up.
pub spec fn returns_the_painted(dabs: [Dab], stones: [Stone], goals: [Cell]) -> Bool {
  require stones.size == goals.size == stone_count

  // A painted stone ends on its start, unless another whose trail starts there has it, and that one
  // hadn't shifted or was painted first.
  (every k, dab in dabs {
    goals[dab.stone] == dab.start or any j, other in dabs {
      other.start == dab.start
        and goals[other.stone] == dab.start
        and (stones[other.stone].cell == dab.start or j < k)
    }
  })
    // One that hasn't shifted stays.
    and (every dab in dabs {
      if stones[dab.stone].cell == dab.start { goals[dab.stone] == dab.start }
    })
    // An unpainted stone moves just if it lies on a start.
    and every id, stone in stones {
      if dabs.all(dab => dab.stone != id) {
        (goals[id] != stone.cell) == dabs.any(dab => dab.start == stone.cell)
      }
    }
}

fn wish_of(id: StoneId, stones: [Stone], dabs: [Dab]) -> Wish {
  require stones.size == stone_count

  cell = dabs.first_where(dab => dab.stone == id)?.start else stones[id].cell
  heir = heir_to(cell, stones, dabs)
  Wish { cell, is_granted: heir is none or heir == id }
}

// Of the stones whose trails start in a cell, the one that gets it.
fn heir_to(cell: Cell, stones: [Stone], dabs: [Dab]) -> StoneId? {
  require stones.size == stone_count

  first = try dabs.first_where(dab => dab.start == cell)
  (dabs.first_where(dab => dab.start == cell and stones[dab.stone].cell == cell) else first).stone
}

// Each stone whose wish isn't granted gets the nearest cell that's left.
fn settle(wishes: [Wish]) -> List<Cell> {
  var cells = wishes.map(wish => wish.cell), is_taken = List.filled(cell_count, false)
  for wish in wishes {
    if wish.is_granted { is_taken[wish.cell] = true }
  }

  strides = strides_by_length()
  for id, wish in wishes {
    if wish.is_granted { continue }
    cells[id] = nearest_left(wish.cell, strides, is_taken)
    is_taken[cells[id]] = true
  }

  cells
}

// Every stride along the lattice's thread, shortest first. One is as long from any cell.
fn strides_by_length() -> List<Cell> {
  strides: List<Cell> = List.filled_by(cell_count, cell => cell)
  strides.sorted_by(stride => way(center_of(0), center_of(stride)).length())
}

fn nearest_left(cell: Cell, strides: [Cell], is_taken: [Bool]) -> Cell {
  require is_taken.size == cell_count

  for stride in strides {
    near = (cell + stride) % cell_count
    if not is_taken[near] { return near }
  }

  panic("there are more cells than stones")
}
