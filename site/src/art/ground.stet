// The grass, the bare earth and the river, which are painted under everything else.
import shading { Rgb, Vec2, floor, noise, sin, smoothstep, srgb, vec2 }
import ../sim/plain { slant }
import ../sim/sky { Sky }
import ./shapes { coverage, hash, limb }

const straw = srgb(0xd0ae62)
const olive = srgb(0x9da05a)
const lush = srgb(0x6a9560)
const red_earth = srgb(0xc8925a)
const sand = srgb(0xe6c48e)
const shallows = srgb(0x7fc0b0)
const deeps = srgb(0x3a8796)
const seed_head = srgb(0xf0d488)

// `point` is in the picture.
pub fn color_at(point: Vec2, sky: Sky, pixel: F32) -> Rgb {
  at = point / slant
  ragged = noise(at * 0.35) * 0.65 + noise(at * 1.3) * 0.35
  from_river = from_channel(at) + (ragged - 0.5) * 1.2
  gust = noise(at * vec2(0.06, 0.1) - vec2(sky.seconds * 0.22, 0))

  var color = grassland(at, ragged, from_river) * (0.93 + gust * 0.14)
  if pixel < 0.2 and from_river > 6.5 { color = with_tuft(color, point, sky, gust, pixel) }
  if from_river < 7 { color = with_river(color, at, from_river, sky, pixel) }
  color
}

// The patches have crisp, ragged edges, like washes of paint that have dried.
fn grassland(at: Vec2, ragged: F32, from_river: F32) -> Rgb {
  // Each layer of noise is turned a different way, which hides its square grid.
  patches = noise(at.rotate(vec2(0.8, 0.6)) * 0.012 + 7) * 0.4
    + noise(at.rotate(vec2(0.92, -0.39)) * 0.04) * 0.32
    + noise(at.rotate(vec2(0.45, 0.89)) * 0.09) * 0.2
    + ragged * 0.08
  green = smoothstep(0.5, 0.515, patches) * 0.4 + smoothstep(0.35, 0.85, patches) * 0.6
  bare = smoothstep(0.36, 0.345, patches) * 0.35 + smoothstep(0.4, 0.15, patches) * 0.5
  bank = smoothstep(14, 13.5, from_river + ragged * 4) * 0.3 + smoothstep(30, 5, from_river) * 0.6
  straw.mix(olive, green).mix(red_earth, bare).mix(lush, bank)
}

// The ground is divided into cells, and most have a tuft of grass that leans with the gusts.
fn with_tuft(ground: Rgb, point: Vec2, sky: Sky, gust: F32, pixel: F32) -> Rgb {
  cell_size = vec2(1.5, 0.95)
  row = floor(point.y / cell_size.y)
  shifted = point + vec2(hash(vec2(row, 5)) * 9, 0)
  cell = vec2(floor(shifted.x / cell_size.x), row)
  (luck, other_luck) = (hash(cell), hash(cell + 71))
  if luck > noise(cell * 0.2) * 1.1 { return ground }

  root = (cell + vec2(0.3 + other_luck * 0.3, 0.72 + luck * 0.25)) * cell_size
  lean = gust * 0.2 + sin(sky.seconds * 2 + other_luck * 6) * 0.04
  var blades: F32 = 1
  for k in 0..4 {
    spread = F32(k) - 1.5
    height = (0.3 + hash(cell + F32(k) * 13) * 0.34) * (1 - spread.abs() * 0.16)
    tip = root + vec2(spread * 0.16 + lean, -height)
    blades = min(blades, limb(shifted, root + vec2(spread * 0.06, 0), tip, 0.032, 0.008))
  }

  blade_color = if other_luck > 0.62 { ground.mix(seed_head, 0.75) } else { ground * 0.62 }
  ground.mix(blade_color, coverage(blades, pixel) * smoothstep(0.2, 0.08, pixel))
}

// It's the dry season, so the water has shrunk to a chain of pools in a bed of sand.
fn with_river(ground: Rgb, at: Vec2, from_river: F32, sky: Sky, pixel: F32) -> Rgb {
  shore = from_river - pool_width(at)
  glitter = smoothstep(0.78, 0.86, noise(at * vec2(0.7, 3) - vec2(sky.seconds * 0.5, 0)))
  water = shallows.mix(deeps, smoothstep(0, -3, shore)).mix(sand, glitter * 0.35)
  bed = sand * (0.78 + smoothstep(0, 0.9, shore) * 0.2 + sin(from_river * 5) * 0.02)
  ground.mix(bed, coverage(from_river - 6, pixel * 2)).mix(water, coverage(shore, pixel * 2))
}

fn from_channel(at: Vec2) -> F32 { plain.from_river(at) + (noise(at * 0.07) - 0.5) * 5 }

fn pool_width(at: Vec2) -> F32 {
  0.3 + 4.2 * smoothstep(0.05, 0.8, noise(vec2(at.x * 0.04, 3.5)))
}

// How deep the river is at a place, which is 0.0 on dry land.
pub fn water_depth(at: Vec2) -> F32 { smoothstep(0, 2, pool_width(at) - from_channel(at)) * 0.55 }
