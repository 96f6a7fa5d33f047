// Draws the world, from the ground up.
import browser
import graphics { Frame }
import shading { Camera2d, black }
import ../sim/world { World }
import ./ground
import ./light
import ./shapes { Window, slant }

pub fn draw(world: World, camera: Camera2d, canvas: HTMLCanvasElement) {
  frame = Frame(canvas)
  window = Window { camera, pixel: camera.size.y / F32(frame.height) }
  sky = world.sky()
  frame.render_to_screen(black, (edit pass) => {
    pass.camera = camera
    pass.fill(pixel => ground.color_at(pixel.position_2d(), sky, window.pixel))
    pass.fill_with_alpha(
      :multiply,
      pixel => light.color_at(pixel.position_2d() / slant, sky).opaque(),
    )
  })
}
