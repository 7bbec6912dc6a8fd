fn uphill(grade: Int) -> Int { -grade.clamp(-1, 1) }

test "wherever the ball is, four presses uphill each way level the ground" {
  var stuck = List<Slope>()
  for x in -steepest..=steepest {
    for y in -steepest..=steepest {
      start = slope_toward(F64(x), F64(y))
      var slope = start
      for _ in 0..4 { slope = nudged(slope, uphill(slope.x), 0) }
      for _ in 0..4 { slope = nudged(slope, 0, uphill(slope.y)) }
      if slope != Slope {} { stuck.push(start) }
    }
  }

  expect stuck.size == 0
}
