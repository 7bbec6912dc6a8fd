test "a tilted view stays inside the flat one, and shows more of the downhill side" {
  camera = Camera { window: vec2(800, 500), tilt: vec2(0.6, -0.8) }
  for corner in [vec2(0, 0), vec2(1, 0), vec2(0, 1), vec2(1, 1)] {
    expect (camera.seen_at(corner) - 0.5).max_abs_component() < 0.5001
  }

  expect camera.seen_at(vec2(1, 0.5)).x - 0.5 > 0.5 - camera.seen_at(vec2(0, 0.5)).x
}
