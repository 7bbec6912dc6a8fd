fn roll_for(edit wheel: Wheel, seconds: Int) {
  for _ in 0..seconds * 50 { wheel.roll(0.02) }
}

test "left alone, a year takes 24 seconds, with its seasons in order" {
  var wheel = Wheel(0.0)
  for season in [Season.autumn, :winter, :spring, :summer] {
    expect wheel.season() == season
    roll_for(edit wheel, 6)
  }

  expect (wheel.years - 1).abs() < 1e-9
}

test "a hand turns it clockwise, even past nine o'clock, and can't turn it back" {
  var wheel = Wheel(0.0)
  wheel.grab(-1.0, 1.0)
  wheel.drag(-1.0, -1.0)
  roll_for(edit wheel, 2)
  expect (wheel.years - 0.25).abs() < 1e-9
  wheel.drag(-1.0, 1.0)
  roll_for(edit wheel, 2)
  expect (wheel.years - 0.25).abs() < 1e-9
}

test "a flick carries it on for years, and then it settles to its pace" {
  var wheel = Wheel(0.0)
  wheel.grab(1.0, 0.0)
  wheel.drag(0.0, 1.0)
  wheel.roll(0.15)
  wheel.let_go()
  roll_for(edit wheel, 30)
  expect 5 < wheel.years < 8 and wheel.speed < 0.045
}

test "no hand turns it backward or beyond its top speed" (moves: List<(i8, i8, u8)>) {
  var wheel = Wheel(0.0)
  wheel.grab(0.0, 0.0)
  for (x, y, milliseconds) in moves {
    (before, seconds) = (wheel.years, F64(milliseconds) / 1000)
    wheel.drag(F64(x), F64(y))
    wheel.roll(seconds)
    expect before <= wheel.years <= before + 1.5 * seconds
  }
}

type Act = set_pace(Pace) | spin | fling(x: i8, y: i8) | pause_or_play | coast(tenths: u8)

fn perform(edit wheel: Wheel, act: Act) {
  match act {
    :set_pace(pace) => wheel.set_pace(pace)
    :spin => wheel.spin()
    :fling(x, y) => {
      wheel.grab(1.0, 0.0)
      wheel.drag(F64(x), F64(y))
      wheel.roll(0.1)
      wheel.let_go()
    }
    :pause_or_play => wheel.pause_or_play()
    :coast(tenths) => for _ in 0..tenths { wheel.roll(0.1) }
  }
}

// How far it would go in the next second, in years.
fn next_turn(wheel: Wheel) -> F64 {
  var later = wheel
  roll_for(edit later, 1)
  later.years - wheel.years
}

test "whatever set it turning, one press stops it dead" (acts: List<Act>) {
  var wheel = Wheel(0.0)
  for act in acts {
    perform(edit wheel, act)
    var pressed = copy wheel
    pressed.pause_or_play()
    if next_turn(wheel) >= 0.1 / 24 { expect (pressed.pace, next_turn(pressed)) == (:still, 0.0) }
    if next_turn(wheel) < 0.08 / 24 { expect (next_turn(pressed) - 1.0 / 24).abs() < 1e-9 }
  }
}
