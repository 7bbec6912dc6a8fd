test "in five minutes it roams over much of the field, and its trail doesn't grow for ever" {
  var fox = Fox(), squares = Set<(Int, Int)>()
  for _ in 0..300 * 30 {
    fox.step(1.0 / 30, none)
    squares.add(((fox.place.x / 20).to_int_clamped(), (fox.place.y / 20).to_int_clamped()))
  }

  expect squares.size > 25 and fox.prints.size == 140
}

test "it runs from a hand, whichever side that comes from" {
  var fox = Fox()
  hand = fox.place + direction(F32(each(0..6))) * 5
  for _ in 0..60 { fox.step(1.0 / 30, hand) }
  expect lattice.way(hand, fox.place).length() > 17
}

test "after two days on a fast screen, it still both trots and stops" {
  var fox = Fox { ..Fox(), time: 2 * 24 * 3600 }, speeds = List<F32>()
  for _ in 0..60 * 144 {
    fox.step(1.0 / 144, none)
    speeds.push(fox.speed)
  }

  expect speeds[144..].any(speed => speed < 2) and speeds[144..].any(speed => speed > 5)
}
