const middle = 9000

fn even_ground() -> List<Plot> {
  List.filled(cell_count, Plot { water: Setting {}.usual_water() })
}

test "frost goes in through a stone, and spreads from there into the soil" {
  var plots = even_ground()
  is_stony = List.filled_by(cell_count, cell => cell == middle)
  for _ in 0..5 { plots = step(plots, is_stony, -100, Setting {}) }
  expect plots[middle].frost > plots[middle + 1].frost > plots[middle + 20].frost > 0
}

test "strained ground draws water from the ground around it" {
  var plots = even_ground()
  plots[middle].strain = 3000
  plots = step(plots, List.filled(cell_count, false), 0, Setting {})
  expect plots[middle].water > plots[middle + 20].water > plots[middle + 1].water
}

test "strain spreads most downhill, and least across the slope" {
  var plots = even_ground()
  plots[middle].strain = 3000
  plots = step(plots, List.filled(cell_count, false), 0, Setting { slope: Slope { x: 80 } })
  across = lattice.neighbor(middle, :south_east)
  expect plots[middle + 1].strain > plots[middle - 1].strain > plots[across].strain
}
