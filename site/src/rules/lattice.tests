test "each neighbor is one cell away in its direction, even across the sides" {
  for cell in 0..cell_count {
    for direction in Direction.all {
      found = way(center_of(cell), center_of(neighbor(cell, direction)))
      expect (found - vec2(F32(direction.x), F32(direction.y)) / 100).length() < 0.02
    }
  }
}

test "a place near a cell's center is in that cell, however many fields away" {
  for cell in 0..cell_count {
    expect cell_at(center_of(cell) + vec2(0.3, -0.3)) == cell
    expect cell_at(center_of(cell) + size * vec2(-1, 2)) == cell
  }
}
