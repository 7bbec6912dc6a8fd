// The height of each cell's dome as it's drawn.
pub fn drawn_domes(terrain: Terrain) -> List<F32> {
  terrain.patches.items().map(patch => patch.dome)
}

// Ground that's level, but for a dome in the first cell.
fn with_dome(height: F32) -> Survey {
  level = List.filled(cell_count, F32(0))
  Survey { frost: level, water: level, dome: [height] + level[1..], stoniness: level }
}

test "a drawn dome trails the field by a quarter of a second, at any frame rate" {
  frames_in_quarter = each(1, 8, 36)
  var terrain = Terrain(with_dome(0))
  terrain.follow(with_dome(1))
  for least in [F32(0.6), 0.85, 0.94, 0.98] {
    for _ in 0..frames_in_quarter { terrain.ease(0.25 / F32(frames_in_quarter)) }
    domes = drawn_domes(terrain)
    expect least < domes[0] <= 1 and domes[1..].all(dome => dome == 0)
  }
}
