pub fn age(edit field: Field, years: Int, setting: Setting) {
  for _ in 0..years * ticks_in_year { field.step(setting) }
}

test "a stone's lichen counts the warm ticks since it last moved" {
  set_time_limit(2m)
  var field = Field(2), expected = List.filled(field.stones.all.size, 0)
  for tick in 0..4 * 96 {
    before = copy field.stones.all
    field.step(Setting {})
    for id, stone in field.stones.all {
      if tick % 96 > 48 { expected[id] += 1 }
      if stone.cell != before[id].cell { expected[id] = 0 }
    }
  }

  expect field.stones.all.map(stone => Int(stone.lichen)) == expected
  expect expected.has(4 * 47) and expected.any(lichen => lichen < 47)
}

// The claim only compares cells that start level, so this shows that a running field has some.
test "each autumn's first frost goes deeper in every stone than in any soil" {
  set_time_limit(2m)
  var field = Field(1)
  age(edit field, each(0, 2), Setting {})
  field.step(Setting {})
  was_stony = copy field.stones.is_stony
  field.step(Setting {})
  for cell, plot in field.plots {
    expect plot.frost == if was_stony[cell] { 121 } else { 22 }
  }
}
