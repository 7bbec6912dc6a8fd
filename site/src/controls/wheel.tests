// In pixels, as on a phone. The dark middle then has a radius of 29.4.
const width = 104.0

fn roll_for(edit wheel: Wheel, seconds: Int) {
  for _ in 0..seconds * 50 { wheel.roll(0.02) }
}

test "left alone, a year takes 24 seconds, with its seasons in order" {
  var wheel = Wheel(0.0)
  for season in [Season.autumn, :winter, :spring, :summer] {
    expect wheel.season() == season
    roll_for(edit wheel, 6)
  }

  expect (wheel.years - 1).abs() < 1e-9
}

test "a hand turns it clockwise, even past nine o'clock, and can't turn it back" {
  var wheel = Wheel(0.0)
  wheel.grab(-33.0, 33.0, width)
  wheel.drag(-33.0, -33.0)
  roll_for(edit wheel, 2)
  expect (wheel.years - 0.25).abs() < 1e-9
  wheel.drag(-33.0, 33.0)
  roll_for(edit wheel, 2)
  expect (wheel.years - 0.25).abs() < 1e-9
}

test "a flick carries it on for years, and then it settles to its pace" {
  var wheel = Wheel(0.0)
  wheel.grab(46.0, 0.0, width)
  wheel.drag(0.0, 46.0)
  wheel.roll(0.15)
  wheel.let_go()
  roll_for(edit wheel, 30)
  expect 5 < wheel.years < 8 and wheel.speed < 0.045
}

test "no hand turns it backward or beyond its top speed" (moves: List<(i8, i8, u8)>) {
  var wheel = Wheel(0.0)
  wheel.grab(0.0, 0.0, width)
  for (x, y, milliseconds) in moves {
    (before, seconds) = (wheel.years, F64(milliseconds) / 1000)
    wheel.drag(F64(x), F64(y))
    wheel.roll(seconds)
    expect before <= wheel.years <= before + 1.5 * seconds
  }
}

type Act = set_pace(Pace) | spin | fling(x: i8, y: i8) | pause_or_play | coast(tenths: u8)

fn perform(edit wheel: Wheel, act: Act) {
  match act {
    :set_pace(pace) => wheel.set_pace(pace)
    :spin => wheel.spin()
    :fling(x, y) => {
      wheel.grab(46.0, 0.0, width)
      wheel.drag(F64(x), F64(y))
      wheel.roll(0.1)
      wheel.let_go()
    }
    :pause_or_play => wheel.pause_or_play()
    :coast(tenths) => for _ in 0..tenths { wheel.roll(0.1) }
  }
}

// How far it would go in the next second, in years.
fn next_turn(wheel: Wheel) -> F64 {
  var later = wheel
  roll_for(edit later, 1)
  later.years - wheel.years
}

test "whatever set it turning, one press stops it dead" (acts: List<Act>) {
  var wheel = Wheel(0.0)
  for act in acts {
    perform(edit wheel, act)
    var pressed = copy wheel
    pressed.pause_or_play()
    if next_turn(wheel) >= 0.1 / 24 { expect (pressed.pace, next_turn(pressed)) == (:still, 0.0) }
    if next_turn(wheel) < 0.08 / 24 { expect (next_turn(pressed) - 1.0 / 24).abs() < 1e-9 }
  }
}

// A place on the wheel, with its distance from the hub in pixels and its bearing in 256ths of a
// turn.
fn place_at(distance: F64, bearing: u8) -> (F64, F64) {
  angle = F64(bearing) / 256 * tau
  (distance * angle.cos(), distance * angle.sin())
}

// The pointer presses at the first place, and takes a frame to each of the others.
fn stroke(edit wheel: Wheel, path: [(F64, F64)]) {
  wheel.grab(path[0].0, path[0].1, width)
  for (x, y) in path[1..] {
    wheel.drag(x, y)
    wheel.roll(0.02)
  }

  wheel.let_go()
}

test "no click turns a standing wheel, wherever it lands and however it slips" (
  acts: List<Act>,
  x: i8,
  y: i8,
  slips: List<(u8, u8)>,
) {
  var wheel = Wheel(0.0)
  for act in acts { perform(edit wheel, act) }
  wheel.set_pace(:still)
  before = wheel.years
  press = (F64(x) / 2, F64(y) / 2)
  path = slips.map(((far, bearing)) => place_at(3.999 * F64(255 - far) / 255, bearing))
  stroke(edit wheel, [press] + path.map(slip => (press.0 + slip.0, press.1 + slip.1)))
  roll_for(edit wheel, 1)
  expect wheel.years == before
}

test "no way through the middle turns it" (way_in: u8, inside: List<(u8, u8)>, way_out: u8) {
  var wheel = Wheel(0.0)
  wheel.set_pace(:still)
  path = inside.map(((far, bearing)) => place_at(29 * F64(255 - far) / 255, bearing))
  stroke(edit wheel, [place_at(46.0, way_in)] + path + [(0.0, 0.0), place_at(46.0, way_out)])

  // A quick hand is never seen in the middle at all.
  stroke(edit wheel, [place_at(46.0, way_in), place_at(46.0, way_in +% 80 +% way_out % 97)])
  roll_for(edit wheel, 1)
  expect wheel.years == 0
}

fn years_from(path: [(F64, F64)]) -> F64 {
  var wheel = Wheel(0.0)
  wheel.set_pace(:still)
  wheel.grab(path[0].0, path[0].1, width)
  for (x, y) in path[1..] { wheel.drag(x, y) }
  roll_for(edit wheel, 2)
  wheel.years
}

test "a press turns it once it has been over 4 pixels away, and again after crossing the middle" {
  expect years_from([(46.0, 0.0), (46.0, 4.0)]) == 0
  expect years_from([(46.0, 0.0), (46.0, 2.0), (46.0, 4.1)]) > 0.014
  expect years_from([(46.0, 0.0), (51.0, 0.0), (46.0, 0.0), (46.0, 2.0)]) > 0.006
  expect (years_from([(46.0, 0.0), (0.0, 46.0), (0.0, -46.0), (46.0, 0.0)]) - 0.5).abs() < 1e-9
}

test "a hand that holds it still stops it, on the rim or in the middle" {
  var wheel = Wheel(0.0)
  wheel.set_pace(:fast)
  wheel.grab(each(0.0, 46.0), 0.0, width)
  roll_for(edit wheel, 2)
  expect wheel.years == 0 and wheel.speed < 1e-9
}
