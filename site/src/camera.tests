import ./testing/steps { usual_step }

fn is_on_plain(camera: Camera) -> Bool {
  view = camera.view()
  beyond = view.top_left + view.size - plain.size * slant
  view.top_left.x > -0.01 and view.top_left.y > -0.01 and beyond.x < 0.01 and beyond.y < 0.01
}

test "in the southeast corner, no change of size shows ground beyond the plain" {
  sizes = [(390.0, 844.0), (844.0, 390.0), (1280.0, 800.0)]
  for before in sizes {
    for after in sizes {
      var camera = Camera(plain.lookout)
      camera.resize(before.0, before.1)
      camera.follow(Motion { x: 0.0, y: 0.0, dx: -20_000.0, dy: -20_000.0 })
      expect (camera.pixel_of(plain.size) - camera.screen).length() < 1
      camera.resize(after.0, after.1)
      expect is_on_plain(camera)
    }
  }
}

// Everything that the page does to a camera. A place is in 255ths of the plain.
type Move = resize(u8, u8) | drag(i8, i8, pinch: u8) | zoom(u8) | glide(east: u8, south: u8)

test "after any move, the picture isn't stretched, is on the plain, and won't jump" (
  moves: List<Move>,
) {
  var camera = Camera(plain.lookout)
  for move in moves {
    match move {
      :resize(width, height) => {
        scale = camera.zoom.scale
        camera.resize(300.0 + F64(width) * 8.0, 300.0 + F64(height) * 8.0)
        expect camera.screen == vec2(F32(width), F32(height)) * 8 + 300
        expect camera.zoom.scale == scale
      }
      :drag(dx, dy, pinch) => camera.follow(Motion {
        x: 100.0,
        y: 100.0,
        dx: F64(dx) * 50.0,
        dy: F64(dy) * 50.0,
        scale: F64(pinch) / 100.0,
      })
      :zoom(scale) => camera.zoom_by(F64(scale) / 20.0)
      :glide(east, south) => camera.glide_to(vec2(F32(east), F32(south)) / 255 * plain.size, 1)
    }

    view = camera.view()
    expect (view.size.x / view.size.y).is_near(camera.screen.x / camera.screen.y, 0.01)
    expect is_on_plain(camera)

    var dragged = copy camera
    dragged.follow(Motion { x: 100.0, y: 100.0, dx: -10.0 })
    expect (dragged.pixel_of(camera.middle()) - camera.screen / 2).length() < 10.1
  }
}

test "a change of size keeps the same place in the middle, if the plain's edge allows" {
  var camera = Camera(plain.lookout)
  camera.resize(390.0, 844.0)
  expect (camera.middle() - plain.lookout).length() < 0.001
}

test "gliding brings a place to the middle of the screen" {
  var camera = Camera(plain.lookout)
  place = vec2(120, 300)
  expect not camera.shows(place)
  for _ in 0..300 { camera.glide_to(place, usual_step) }
  expect (camera.pixel_of(place) - vec2(640, 400)).length() < 1
}
