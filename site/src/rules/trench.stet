// A straight line across the ground, and the cells that it crosses.
import shading { Vec2, vec2 }
import ./lattice { Cell, cell_at }

// These lengths are in cells.
const shortest: F32 = 10
const usual: F32 = 30
const longest: F32 = 60

// Either end may be beyond the field's sides.
pub data Trench { a: Vec2, b: Vec2 }

// The trench that a drag lays. A tap is a drag that goes nowhere.
pub fn Trench.new(press: Vec2, release: Vec2) -> Trench {
  dragged = (release - press).length()
  if dragged < shortest {
    return Trench { a: press - vec2(usual / 2, 0), b: press + vec2(usual / 2, 0) }
  }

  Trench {
    a: press,
    b: if dragged > longest { press.mix(release, longest / dragged) } else { release },
  }
}

pub fn Trench.length(self) -> F32 { (@b - @a).length() }

// Of the two trenches on any line, just one runs backward.
pub fn Trench.runs_backward(self) -> Bool { @b.x < @a.x or (@b.x == @a.x and @b.y < @a.y) }

// The part of a trench that's in one cell. `from` and `to` run from 0 at A to 1 at B.
pub data Crossing { cell: Cell, from: F32, to: F32 }

pub fn Crossing.middle(self) -> F32 { (@from + @to) / 2 }

// In order from A to B.
pub fn Trench.crossings(self) -> List<Crossing> {
  // A line is always followed the same way, so that rounding can't change what's on it.
  if not @runs_backward() { return crossings_between(@a, @b) }
  crossings_between(@b, @a)
    .reversed()
    .map(crossing => Crossing { cell: crossing.cell, from: 1 - crossing.to, to: 1 - crossing.from })
}

// A line that's in a cell for less than this share of its length only touches a corner.
const touch: F32 = 0.0005

fn crossings_between(a: Vec2, b: Vec2) -> List<Crossing> {
  // A cell can only end halfway between two rows, or where x is a multiple of a half.
  borders = shares_at_whole_numbers(lattice.row_at(a) + 0.5, lattice.row_at(b) + 0.5)
    + shares_at_whole_numbers(a.x * 2, b.x * 2)
  var crossings = List<Crossing>(), from: F32 = 0
  for to in borders.filter(share => share < 1 - 2 * touch).sorted() + [F32(1)] {
    if to - from < touch { continue }
    cell = cell_at(a.mix(b, (from + to) / 2))
    if crossings.last()?.cell == cell {
      crossings[crossings.size - 1].to = to
    } else {
      crossings.push(Crossing { cell, from, to })
    }

    from = to
  }

  crossings
}

// How far along the way from one number to another each whole number between them is.
fn shares_at_whole_numbers(from: F32, to: F32) -> List<F32> {
  first = min(from, to).floor() + 1
  count = (max(from, to) - first).ceil().to_int_clamped()
  List.filled_by(max(count, 0), k => (first + F32(k) - from) / (to - from))
}
