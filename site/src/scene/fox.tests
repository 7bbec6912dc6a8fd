test "in five minutes it roams over much of the field, and its prints don't pile up for ever" {
  var fox = Fox(), squares = Set<(Int, Int)>()
  for _ in 0..300 * 30 {
    fox.step(1.0 / 30, none)
    squares.add(((fox.place.x / 20).to_int_clamped(), (fox.place.y / 20).to_int_clamped()))
  }

  expect squares.size > 25 and fox.prints.size == 140
}

test "it runs from a hand, whichever side that comes from" {
  var fox = Fox()
  hand = fox.place + direction(F32(each(0..6))) * 5
  for _ in 0..60 { fox.step(1.0 / 30, hand) }
  expect lattice.way(hand, fox.place).length() > 17
}

test "after two days on a fast screen, it still both trots and stops" {
  var fox = Fox { ..Fox(), time: 2 * 24 * 3600 }, speeds = List<F32>()
  for _ in 0..60 * 144 {
    fox.step(1.0 / 144, none)
    speeds.push(fox.speed)
  }

  expect speeds[144..].any(speed => speed < 2) and speeds[144..].any(speed => speed > 5)
}

test "however large its counts have grown, it changes its gait, turns and leaves prints" {
  (count, frames_a_second) = (F32(each(0, 200_000, 30_000_000)), each(30, 240))
  var fox = Fox { ..Fox(), time: count, paces: count, heading: count }
  var speeds = Set<Int>(), bearings = Set<Int>()
  for frame in 0..300 * frames_a_second {
    fox.step(1 / F32(frames_a_second), none)

    // Setting off from rest doesn't count as a change of gait.
    if frame < 2 * frames_a_second { continue }
    speeds.add(fox.speed.to_int_clamped())
    bearings.add((direction(fox.heading).x * 4).to_int_clamped())
  }

  expect (speeds.size >= 7, bearings.size >= 7, fox.prints.size) == (true, true, 140)
}
