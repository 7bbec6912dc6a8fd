// Where each stone goes when the painted ones are put back. A start may have been taken since its
// stone left it, and no two stones can share a cell, so some have to make way.
import ./lattice { Cell, cell_count, center_of, way }
import ./paint { Dab, Paint }
import ./stones { Stone, StoneId, Stones, gives_each_stone_a_cell, stone_count }

// The cell that a stone should be in, and whether it has the best right to that cell.
data Wish { cell: Cell, is_granted: Bool }

pub fn goals(stones: Stones, paint: Paint) -> List<Cell> {
  claim gives_each_stone_a_cell(result)
  claim returns_the_painted(paint.dabs, stones.all, result)

  settle(List.filled_by(stone_count, id => wish_of(id, stones, paint)))
}

// `goals` has the cell where each stone ends up.
pub spec fn returns_the_painted(dabs: [Dab], stones: [Stone], goals: [Cell]) -> Bool {
  require stones.size == goals.size == stone_count

  // A painted stone ends on its start, unless another whose trail starts there has it, and that one
  // hadn't shifted or was painted first.
  (every k, dab in dabs {
    goals[dab.stone] == dab.start or any j, other in dabs {
      other.start == dab.start
        and goals[other.stone] == dab.start
        and (stones[other.stone].cell == dab.start or j < k)
    }
  })
    // One that hasn't shifted stays.
    and (every dab in dabs {
      if stones[dab.stone].cell == dab.start { goals[dab.stone] == dab.start }
    })
    // An unpainted stone moves just if it lies on a start.
    and every id, stone in stones {
      if dabs.all(dab => dab.stone != id) {
        (goals[id] != stone.cell) == dabs.any(dab => dab.start == stone.cell)
      }
    }
}

fn wish_of(id: StoneId, stones: Stones, paint: Paint) -> Wish {
  cell = paint.dabs.first_where(dab => dab.stone == id)?.start else stones.all[id].cell
  heir = heir_to(cell, stones, paint.dabs)
  Wish { cell, is_granted: heir is none or heir == id }
}

// Of the stones whose trails start in a cell, the one that gets it.
fn heir_to(cell: Cell, stones: Stones, dabs: [Dab]) -> StoneId? {
  first = try dabs.first_where(dab => dab.start == cell)
  unshifted = dabs.first_where(dab => dab.start == cell and stones.all[dab.stone].cell == cell)
  (unshifted else first).stone
}

// Each stone whose wish isn't granted gets the nearest cell that's left.
fn settle(wishes: [Wish]) -> List<Cell> {
  proved require wishes.size == stone_count
  proved require every a, one in wishes {
    every b, other in wishes {
      if a != b and one.is_granted and other.is_granted { one.cell != other.cell }
    }
  }

  claim gives_each_stone_a_cell(result)
  claim every id, wish in wishes {
    if wish.is_granted { result[id] == wish.cell }
  }

  var cells = wishes.map(wish => wish.cell), is_taken = List.filled(cell_count, false)
  for id, wish in wishes {
    invariant is_taken.count(taken => not taken) >= cell_count - id
    invariant every k in 0..id {
      if wishes[k].is_granted { is_taken[wishes[k].cell] }
    }

    if wish.is_granted { is_taken[wish.cell] = true }
  }

  strides = strides_by_length()
  for id, wish in wishes {
    invariant is_taken.count(taken => not taken) >= cell_count - stone_count - id

    // The stones that have their cells so far have one each.
    invariant every a in 0..stone_count {
      if a < id or wishes[a].is_granted {
        is_taken[cells[a]] and every b in 0..stone_count {
          if b != a and (b < id or wishes[b].is_granted) { cells[a] != cells[b] }
        }
      }
    }

    if wish.is_granted { continue }
    cells[id] = nearest_left(wish.cell, strides, is_taken)
    is_taken[cells[id]] = true
  }

  cells
}

// Every stride along the lattice's thread, shortest first. One is as long from any cell.
fn strides_by_length() -> List<Cell> {
  claim every stride: Cell { result.has(stride) }

  strides: List<Cell> = List.filled_by(cell_count, cell => cell)
  strides.sorted_by(stride => way(center_of(0), center_of(stride)).length())
}

fn nearest_left(cell: Cell, strides: [Cell], is_taken: [Bool]) -> Cell {
  require is_taken.size == cell_count
  proved require is_taken.any(taken => not taken) and every stride: Cell { strides.has(stride) }
  claim never panics
  claim not is_taken[result]

  // Some stride leads to a cell that's left, so the search can't fail.
  spec left = is_taken.find(false) else 0
  prove strides.has((left - cell).floor_mod(cell_count))
  shortest = strides.first_where(stride => not is_taken[(cell + stride) % cell_count])
    else panic("there are more cells than stones")
  (cell + shortest) % cell_count
}
