test "a tilted view stays inside the flat one, and shows more of the downhill side" {
  camera = Camera { window: vec2(800, 500), tilt: vec2(0.6, -0.8) }
  for corner in [vec2(0, 0), vec2(1, 0), vec2(0, 1), vec2(1, 1)] {
    expect (camera.seen_at(corner) - 0.5).max_abs_component() < 0.5001
  }

  expect camera.seen_at(vec2(1, 0.5)).x - 0.5 > 0.5 - camera.seen_at(vec2(0, 0.5)).x
}

test "the place under a gesture stays under it, and the view never outgrows the field" {
  var camera = Camera { window: each(vec2(2000, 500), vec2(390, 800)), tilt: vec2(0.5, 0.3) }
  held = camera.place_at(vec2(0.2, 0.7))
  camera.drag(vec2(0.2, 0.7), vec2(0.6, 0.1), F32(each(0.0, 1.0, 3.0, 1000.0)))
  expect (camera.place_at(vec2(0.6, 0.1)) - held).length() < 0.01
  expect camera.view().size.x < 160 and camera.view().size.y < 100
}
