import shading { random }

fn uneven(seed: Int, most: F32) -> List<F32> {
  List.filled_by(cell_count, cell => random(seed * cell_count + cell) * most)
}

test "the whole field's neighbors are each cell's own" {
  levels = uneven(0, 100)
  for direction in Direction.all {
    expected = List.filled_by(cell_count, cell => levels[lattice.neighbor(cell, direction)])
    expect Padded(levels).toward(direction) == expected
  }
}

test "suction moves water without making any" {
  gains = Sponges { strain: uneven(0, 300), water: uneven(1, 3000), room: uneven(2, 1) }.suction()
  expect gains.sum(gain => F64(gain).abs()) > 1_000_000
  expect gains.sum(gain => F64(gain)).abs() < 1
}
