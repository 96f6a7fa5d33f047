// Draws the world, from the ground up.
import browser
import gpu
import graphics { Frame, RenderPass }
import shading { Camera2d, black, transparent }
import ../sim/world { World }
import ./dens
import ./ground
import ./figures
import ./light
import ./shapes { Window }
import ./dandelions { Seed }
import ./rings { FailedRing }
import ./dust
import ./meat
import ./clouds { CloudFigure }
import ../sim/plain { slant }
import ../sim/marks { Sneeze }
import ../sim/sky { Sky }

pub fn draw(world: World, camera: Camera2d, canvas: HTMLCanvasElement) {
  var frame = Frame(canvas)
  window = Window { camera, pixel: camera.size.y / F32(frame.height) }
  land = frame.render_to_texture(frame.width, frame.height, transparent, (edit pass) => {
    pass.camera = camera
    draw_ground(edit pass, world, window)
    draw_shade(edit pass, world)
    draw_rings(edit pass, world, window)
    draw_dust(edit pass, world, window)
    draw_figures(edit pass, world, window)
    draw_morsels(edit pass, world, window)
  })

  // Votes are drawn after the land has been lit, so that they shine at night.
  sky = world.sky()
  sneezes = gpu.Buffer.of(world.marks.sneezes.filter(sneeze => window.shows(sneeze.at, 14)))
  seeds = dandelions.seeds(sneezes, window.pixel)
  frame.render_to_screen(black, (edit pass) => {
    pass.camera = camera
    pass.fill(
      pixel => light.shine(pixel.sample(land, pixel.uv).rgb(), pixel.position_2d() / slant, sky)
    )
    draw_dandelions(edit pass, sneezes, seeds, sky, window)
    draw_clouds(edit pass, world, window)
  })
}

fn draw_ground(edit pass: RenderPass, world: World, window: Window) {
  sky = world.sky()
  pass.fill(pixel => ground.color_at(pixel.position_2d(), sky, window.pixel))
  pass.draw_quads(
    gpu.Buffer.of(world.packs.map(pack => pack.den)),
    :premultiplied,
    den => dens.quad(den),
    (pixel, den) => dens.color_at(den, pixel.position_2d(), window.pixel),
  )
}

fn draw_rings(edit pass: RenderPass, world: World, window: Window) {
  sky = world.sky()
  pass.draw_quads(
    gpu.Buffer.of(world.marks.rings.map(ring => FailedRing.of(ring, sky))),
    :premultiplied,
    failed => rings.quad(failed.ring),
    (pixel, failed) => failed.color_at(pixel.position_2d(), window.pixel),
  )
  pass.draw_quads(
    gpu.Buffer.of(world.open_rings()),
    :premultiplied,
    ring => rings.quad(ring),
    (pixel, ring) => rings.open_color(ring, pixel.position_2d(), sky, window.pixel),
  )
}

fn draw_dust(edit pass: RenderPass, world: World, window: Window) {
  pass.draw_quads(
    gpu.Buffer.of(world.marks.dust.filter(puff => window.shows(puff.at, 5))),
    :premultiplied,
    puff => dust.quad(puff),
    (pixel, puff) => dust.color_at(puff, pixel.position_2d()),
  )
}

fn draw_figures(edit pass: RenderPass, world: World, window: Window) {
  sky = world.sky()
  standing = gpu.Buffer.of(figures.in_window(world, window))
  pass.draw_quads(
    standing,
    :premultiplied,
    figure => figure.shadow(sky).quad(),
    (pixel, figure) => figure.shadow(sky).color_at(pixel.position_2d()),
  )
  pass.draw_quads(
    standing,
    :premultiplied,
    figure => figure.quad(),
    (pixel, figure) => figure.color_at(pixel.position_2d(), sky, window.pixel),
  )
}

fn draw_morsels(edit pass: RenderPass, world: World, window: Window) {
  pass.draw_quads(
    gpu.Buffer.of(world.marks.morsels),
    :premultiplied,
    morsel => meat.morsel_quad(morsel, window.pixel),
    (pixel, morsel) => meat.morsel_color(morsel, pixel.position_2d(), window.pixel),
  )
}

// A cloud only darkens the ground, so that the dogs that it cools are still easy to see.
fn draw_shade(edit pass: RenderPass, world: World) {
  sky = world.sky()
  pass.draw_quads(
    gpu.Buffer.of(world.clouds),
    :premultiplied,
    cloud => clouds.shadow_quad(cloud),
    (pixel, cloud) => clouds.shadow_color(cloud, pixel.position_2d(), sky),
  )
}

fn draw_dandelions(
  edit pass: RenderPass,
  sneezes: gpu.Buffer<Sneeze>,
  seeds: gpu.Buffer<Seed>,
  sky: Sky,
  window: Window,
) {
  pass.draw_quads(
    sneezes,
    :premultiplied,
    sneeze => dandelions.stem_quad(sneeze, window.pixel),
    (pixel, sneeze) => dandelions.stem_color(sneeze, pixel.position_2d(), sky, window.pixel),
  )
  pass.draw_quads(
    seeds,
    :premultiplied,
    seed => seed.quad(window.pixel),
    (pixel, seed) => seed.color_at(pixel.position_2d(), window.pixel),
  )
}

fn draw_clouds(edit pass: RenderPass, world: World, window: Window) {
  sky = world.sky()
  pass.draw_quads(
    gpu.Buffer.of(world.clouds.map(CloudFigure.of)),
    :premultiplied,
    figure => figure.quad(),
    (pixel, figure) => figure.color_at(pixel.position_2d(), sky, window),
  )
}
