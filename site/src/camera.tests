test "the picture isn't stretched, and stays on the plain" (
  width: u8,
  height: u8,
  drags: List<(i8, i8, u8)>,
) {
  (across, down) = (300.0 + F64(width) * 8.0, 300.0 + F64(height) * 8.0)
  var camera = Camera(plain.size / 2)
  camera.resize(across, down)
  for (dx, dy, pinch) in drags {
    camera.follow(Motion {
      x: 100.0,
      y: 100.0,
      dx: F64(dx) * 50.0,
      dy: F64(dy) * 50.0,
      scale: F64(pinch) / 100.0,
    })
  }

  view = camera.view()
  expect (view.size.x / view.size.y).is_near(F32(across / down), 0.01)
  expect view.top_left.x > -0.01 and view.top_left.y > -0.01
  beyond = view.top_left + view.size - plain.size * slant
  expect beyond.x < 0.01 and beyond.y < 0.01
}

test "gliding brings a place to the middle of the screen" {
  var camera = Camera(plain.lookout)
  place = vec2(120, 300)
  expect not camera.shows(place)
  for _ in 0..300 { camera.glide_to(place, 1.0 / 60.0) }
  expect (camera.pixel_of(place) - vec2(640, 400)).length() < 1
}
