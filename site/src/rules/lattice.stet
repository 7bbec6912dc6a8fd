// The ground is a honeycomb of cells that has no edges, so whatever leaves one side comes back at
// the other. The cells are numbered along a single thread, which winds round the field once for
// each row. A turn takes 160½ cells, and that half sets each row between the cells of the last.
import shading { Vec2, modulo, round, vec2 }

const cells_in_two_rows = 321
const rows = 116
pub const cell_count = cells_in_two_rows * rows / 2

// Places are measured in cells from the top left corner.
pub const row_height: F32 = 0.8660254
pub const size = vec2(F32(cells_in_two_rows) / 2, F32(rows) * row_height)

pub type Cell = Int where 0 <= it < cell_count

// `stride` is how far along the thread the neighbor is, and x and y are hundredths of a cell.
pub table Direction | stride: Int | x: Int | y: Int {
  east              | 1           | 100    | 0
  south_east        | 161         | 50     | 87
  south_west        | 160         | -50    | 87
  west              | -1          | -100   | 0
  north_west        | -161        | -50    | -87
  north_east        | -160        | 50     | -87
}

pub fn neighbor(cell: Cell, direction: Direction) -> Cell {
  claim result == (cell + direction.stride).floor_mod(cell_count)

  next = cell + direction.stride
  if next < 0 { next + cell_count } else if next >= cell_count { next - cell_count } else { next }
}

pub spec fn are_neighbors(a: Cell, b: Cell) -> Bool {
  any direction: Direction { b == neighbor(a, direction) }
}

pub fn center_of(cell: Cell) -> Vec2 {
  vec2(F32(2 * cell % cells_in_two_rows) / 2, F32(cell) / size.x * row_height)
}

// It's a whole number along the middle of a row.
pub fn row_at(place: Vec2) -> F32 { place.y / row_height - place.x / size.x }

// The cell under a place, which may be beyond the field's sides.
pub fn cell_at(place: Vec2) -> Cell {
  row = round(row_at(place))
  round(row * size.x + place.x).to_int_clamped().floor_mod(cell_count)
}

// The shortest way from one place to another, which may cross the field's sides.
pub fn way(from: Vec2, to: Vec2) -> Vec2 { wrapped(to - from + size / 2) - size / 2 }

// The four repeats of a place that surround another. Any other is a whole field or more from there.
pub fn repeats_around(center: Vec2, place: Vec2) -> [Vec2; 4] {
  last = center + wrapped(place - center)
  [last - size, last - vec2(size.x, 0), last - vec2(0, size.y), last]
}

// The same place, between the field's sides.
pub fn wrapped(place: Vec2) -> Vec2 { vec2(modulo(place.x, size.x), modulo(place.y, size.y)) }
