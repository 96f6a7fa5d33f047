// Draws the world, from the ground up.
import browser
import gpu
import graphics { Frame, RenderPass }
import shading { Camera2d, black }
import ../sim/world { World }
import ./dens
import ./ground
import ./figures
import ./light
import ./shapes { Window, slant }

pub fn draw(world: World, camera: Camera2d, canvas: HTMLCanvasElement) {
  frame = Frame(canvas)
  window = Window { camera, pixel: camera.size.y / F32(frame.height) }
  frame.render_to_screen(black, (edit pass) => {
    pass.camera = camera
    draw_ground(edit pass, world, window)
    draw_figures(edit pass, world, window)
    draw_light(edit pass, world)
  })
}

fn draw_ground(edit pass: RenderPass, world: World, window: Window) {
  sky = world.sky()
  pass.fill(pixel => ground.color_at(pixel.position_2d(), sky, window.pixel))
  pass.draw_quads(
    gpu.Buffer.of(world.packs.map(pack => pack.den)),
    :premultiplied,
    den => dens.quad(den),
    (pixel, den) => dens.color_at(den, pixel.position_2d(), window.pixel),
  )
}

fn draw_figures(edit pass: RenderPass, world: World, window: Window) {
  sky = world.sky()
  standing = gpu.Buffer.of(figures.in_window(world, window))
  pass.draw_quads(
    standing,
    :multiply,
    figure => figure.shadow(sky).quad(),
    (pixel, figure) => figure.shadow(sky).color_at(pixel.position_2d()),
  )
  pass.draw_quads(
    standing,
    :premultiplied,
    figure => figure.quad(),
    (pixel, figure) => figure.color_at(pixel.position_2d(), sky, window.pixel),
  )
}

fn draw_light(edit pass: RenderPass, world: World) {
  sky = world.sky()
  pass.fill_with_alpha(
    :multiply,
    pixel => light.color_at(pixel.position_2d() / slant, sky).opaque(),
  )
}
