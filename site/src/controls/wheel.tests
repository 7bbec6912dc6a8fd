fn roll_for(edit wheel: Wheel, seconds: Int) {
  for _ in 0..seconds * 50 { wheel.roll(0.02) }
}

test "left alone, a year takes 24 seconds, with its seasons in order" {
  var wheel = Wheel(0.0)
  for season in [Season.autumn, :winter, :spring, :summer] {
    expect wheel.season() == season
    roll_for(edit wheel, 6)
  }

  expect (wheel.years - 1).abs() < 1e-9
}

test "a hand turns it clockwise, even past nine o'clock, and can't turn it back" {
  var wheel = Wheel(0.0)
  wheel.grab(-1.0, 1.0)
  wheel.drag(-1.0, -1.0)
  roll_for(edit wheel, 2)
  expect (wheel.years - 0.25).abs() < 1e-9
  wheel.drag(-1.0, 1.0)
  roll_for(edit wheel, 2)
  expect (wheel.years - 0.25).abs() < 1e-9
}

test "a flick carries it on for years, and then it settles to its pace" {
  var wheel = Wheel(0.0)
  wheel.grab(1.0, 0.0)
  wheel.drag(0.0, 1.0)
  wheel.roll(0.15)
  wheel.let_go()
  roll_for(edit wheel, 30)
  expect 5 < wheel.years < 8 and wheel.speed < 0.045
}

test "no hand turns it backward or beyond its top speed" (moves: List<(i8, i8, u8)>) {
  var wheel = Wheel(0.0)
  wheel.grab(0.0, 0.0)
  for (x, y, milliseconds) in moves {
    (before, seconds) = (wheel.years, F64(milliseconds) / 1000)
    wheel.drag(F64(x), F64(y))
    wheel.roll(seconds)
    expect before <= wheel.years <= before + 1.5 * seconds
  }
}
