fn is_on_plain(camera: Camera) -> Bool {
  view = camera.view()
  beyond = view.top_left + view.size - plain.size * slant
  view.top_left.x > -0.01 and view.top_left.y > -0.01 and beyond.x < 0.01 and beyond.y < 0.01
}

test "in the southeast corner, no change of size shows ground beyond the plain" {
  sizes = [(390.0, 844.0), (844.0, 390.0), (1280.0, 800.0)]
  for before in sizes {
    for after in sizes {
      var camera = Camera(plain.lookout)
      camera.resize(before.0, before.1)
      camera.follow(Motion { x: 0.0, y: 0.0, dx: -20_000.0, dy: -20_000.0 })
      expect (camera.pixel_of(plain.size) - camera.screen).length() < 1
      camera.resize(after.0, after.1)
      expect is_on_plain(camera)
    }
  }
}

test "the picture isn't stretched, and stays on the plain" (
  width: u8,
  height: u8,
  drags: List<(i8, i8, u8)>,
) {
  (across, down) = (300.0 + F64(width) * 8.0, 300.0 + F64(height) * 8.0)
  var camera = Camera(plain.size / 2)
  camera.resize(across, down)
  for (dx, dy, pinch) in drags {
    camera.follow(Motion {
      x: 100.0,
      y: 100.0,
      dx: F64(dx) * 50.0,
      dy: F64(dy) * 50.0,
      scale: F64(pinch) / 100.0,
    })
  }

  view = camera.view()
  expect (view.size.x / view.size.y).is_near(F32(across / down), 0.01)
  expect is_on_plain(camera)
}

test "gliding brings a place to the middle of the screen" {
  var camera = Camera(plain.lookout)
  place = vec2(120, 300)
  expect not camera.shows(place)
  for _ in 0..300 { camera.glide_to(place, 1.0 / 60.0) }
  expect (camera.pixel_of(place) - vec2(640, 400)).length() < 1
}
