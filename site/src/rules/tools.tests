import shading { vec2 }
import ./field { Field }

// It's in a corner, so that each tool has to reach across the field's sides.
const corner = vec2(1, 99)

fn stones_within(field: Field, radius: F32) -> Int {
  field.stones.all.count(stone => way(corner, center_of(stone.cell)).length() < radius)
}

fn after_using(tool: Tool) -> Field {
  var field = Field(1)
  for _ in 0..30 { field.use(tool, corner) }
  field
}

test "scattering heaps stones under the hand" {
  expect stones_within(after_using(:scatter), 6) > stones_within(Field(1), 6) + 40
}

test "sweeping clears the ground under the hand, and leaves the stones close by" {
  swept_field = after_using(:sweep)
  expect stones_within(swept_field, 5) == 0 < stones_within(Field(1), 5)
  expect stones_within(swept_field, 12) == stones_within(Field(1), 12)
}

test "watering soaks the ground under the hand, and no other" {
  plots = after_using(:water).plots
  expect plots[cell_at(corner + vec2(-3, 3))].water == 10_000
  far = cell_at(corner + vec2(7, 0))
  expect plots[far] == Field(1).plots[far]
}
