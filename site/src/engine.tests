import ./rules/lattice { cell_count }

// The cells whose drawn height is above what it was.
fn risen(before: Survey, after: Survey) -> List<Int> {
  List.filled_by(cell_count, cell => cell).filter(cell => after.dome[cell] > before.dome[cell])
}

test "the opening field's drawn ground rises only where it's damp, and only in the cold half" {
  set_time_limit(2m)
  var engine = Engine(), rises = 0
  for _ in 0..ticks_in_year {
    (tick, before) = (engine.field.tick, engine.survey())
    engine.step(Setting {})
    cells = risen(before, engine.survey())
    expect cells.count(cell => tick >= 48 or before.water[cell] <= 0.1) == 0
    rises += cells.size
  }

  expect rises > 100_000
  expect 0.25 < (engine.survey().dome.max() else 0) < 0.6
}
