// A wild dog from the side. Points are in the dog's own units, with x forward and y up.
import shading {
  Quad, Rgb, Rgba, Vec2, direction, fract, mix, noise, sin, smoothstep, srgb, transparent, vec2,
}
import ../rules/council { DogId }
import ../sim/pack { Pack }
import ./legs { Gait, to_local }
import ./shapes { above, coverage, disk, ink, limb, melt, oval, paint, upright }
import ./meat

const soot = srgb(0x221815)
const brown = srgb(0x573420)
const ochre = srgb(0xe8a93f)
const cream = srgb(0xfff6e4)
const pink = srgb(0xff7f96)
const inner_ear = srgb(0x7d5548)

const leg_length: F32 = 0.66

pub data DogFigure {
  at: Vec2,
  facing: F32,
  size: F32,
  seed: F32,
  gait: Gait,
  stance: F32,
  alertness: F32,
  since_sneeze: F32,
  excitement: F32,
  heat: F32,
  load: F32,
  is_pup: Bool,
}

pub fn DogFigure.of(pack: Pack, id: DogId) -> DogFigure {
  dog = pack.dogs[id]
  DogFigure {
    at: dog.body.at,
    facing: dog.body.facing,
    size: dog.size,
    seed: dog.seed,
    gait: Gait.of(dog.body),
    stance: dog.stance,
    alertness: dog.alertness,
    since_sneeze: dog.since_sneeze,
    excitement: dog.mood.excitement * dog.stance,
    heat: dog.mood.heat,
    load: F32(pack.larder.portions[id].load),
    is_pup: pack.is_pup(id),
  }
}

pub fn DogFigure.quad(self) -> Quad { upright(@at, 1.3 * @size, 1.75 * @size) }

pub fn DogFigure.color_at(self, picture_point: Vec2, seconds: F32, picture_pixel: F32) -> Rgba {
  body = @body_color(picture_point, seconds, picture_pixel)
  @with_snore(body, above(@at, picture_point) / @size, seconds, picture_pixel / @size)
}

// The dog itself, with any meat that's in its mouth.
pub fn DogFigure.body_color(self, picture_point: Vec2, seconds: F32, picture_pixel: F32) -> Rgba {
  point = to_local(picture_point, @at, @facing, @size)
  pixel = picture_pixel / @size
  breath = sin(seconds * 2 + @seed * 40) * 0.012
  height = mix(0.23, leg_length, @stance) + @gait.bounce()
  (hip, shoulder) = (vec2(mix(-0.25, -0.4, @stance), height), vec2(0.22, height))
  head =
    shoulder + vec2(0.3, -0.08).mix(vec2(0.27, 0.36).mix(vec2(0.4, 0.2), @gait.swing), @alertness)

  far_legs = @gait.far_side().pair(point - vec2(0.09, 0.02), hip, shoulder, leg_length)
  near_legs = @gait.pair(point, hip, shoulder, leg_length)
  trunk = melt(
    limb(point, hip, shoulder, mix(0.26, 0.175, @stance) + breath, 0.21 + breath),
    limb(point, shoulder, head, 0.16, 0.12),
    0.06,
  )

  var color = paint(transparent, soot, coverage(far_legs, pixel))
  color = @with_tail(color, point - hip, seconds, pixel)
  color = ink(color, @coat(point - hip, pixel), melt(trunk, near_legs, 0.05), pixel)
  if @load > 0 {
    color =
      meat.joint(color, point - head - vec2(0.26, -0.25), min(0.09 + @load * 0.007, 0.2), pixel)
  }

  color = @with_tongue(color, point - head, seconds, pixel)
  @with_head(color, point - head, pixel)
}

// No two dogs have the same blotches. Pups are black and white until their color comes in.
fn DogFigure.coat(self, from_hip: Vec2, pixel: F32) -> Rgb {
  blotches = noise(from_hip.rotate(vec2(0.8, 0.6)) * 5.2 + @seed * 300)
  splashes = noise(from_hip * 6.5 + @seed * 170 + 40) - from_hip.y * 0.25
  soot
    .mix(brown, coverage(0.36 - blotches, pixel * 4))
    .mix(if @is_pup { brown } else { ochre }, coverage(0.57 - blotches, pixel * 4))
    .mix(cream, coverage(0.8 - splashes, pixel * 4))
}

// Every wild dog's tail ends in white, which the others follow through the grass.
fn DogFigure.with_tail(self, below: Rgba, from_hip: Vec2, seconds: F32, pixel: F32) -> Rgba {
  wag = sin(seconds * 3 + @seed * 50) * 0.1 * @alertness
    + (sin(seconds * 16 + @seed * 50) * 0.4 + 0.7) * @excitement
  lift = mix(-0.65, mix(-0.9, 0.35, @gait.swing), @stance) + wag
  root = vec2(-0.16, 0.04)
  middle = root + direction(lift) * vec2(-0.26, 0.26)
  tip = middle + direction(lift + 0.45) * vec2(-0.24, 0.24)
  dark = paint(below, soot, coverage(limb(from_hip, root, middle, 0.045, 0.075), pixel))
  ink(dark, cream, limb(from_hip, middle.mix(tip, 0.3), tip, 0.075, 0.04), pixel)
}

fn DogFigure.with_head(self, below: Rgba, from_head: Vec2, pixel: F32) -> Rgba {
  // A sneeze snaps the head down, and shuts the eyes.
  jolt = smoothstep(0, 0.06, @since_sneeze) * smoothstep(0.5, 0.15, @since_sneeze)
  point = (from_head - vec2(0.06, -0.1) * jolt).rotate(
    direction(mix(0.22, 0.05, @alertness) + jolt * 0.6)
  ) / (if @is_pup { 1.3 } else { 1 })
  ear = vec2(-0.13, mix(0.2, 0.25, @alertness))
  ears =
    min(oval(point, ear, vec2(0.125, 0.155)), oval(point, ear + vec2(0.19, 0.02), vec2(0.1, 0.15)))
  skull = melt(
    disk(point, Vec2.zero(), 0.165),
    limb(point, vec2(0.05, -0.03), vec2(0.27, -0.06), 0.1, 0.065),
    0.05,
  )
  face = ochre.mix(
    soot,
    max(smoothstep(0.09, 0.15, point.x - point.y * 0.5), smoothstep(-0.07, -0.12, point.y)),
  )
  eye = oval(
    point,
    vec2(0.06, 0.04),
    vec2(0.04, 0.008).mix(vec2(0.028, 0.03), @alertness * (1 - jolt)),
  )

  var color = paint(below, soot, coverage(ears, pixel))
  color = paint(color, inner_ear, coverage(oval(point, ear, vec2(0.06, 0.09)), pixel))
  color = ink(color, face, skull, pixel)
  paint(color, soot, coverage(eye, pixel))
}

// A dog that's hot and awake pants.
fn DogFigure.with_tongue(self, below: Rgba, from_head: Vec2, seconds: F32, pixel: F32) -> Rgba {
  length = smoothstep(0.3, 0.6, @heat) * @alertness * (0.15 + sin(seconds * 18 + @seed * 9) * 0.025)
  if length < 0.02 { return below }
  paint(
    below,
    pink,
    coverage(limb(from_head, vec2(0.2, -0.08), vec2(0.25, -0.1 - length), 0.035, 0.045), pixel),
  )
}

// Now and then a Z floats up from a sleeper. It reads the same whichever way the dog faces.
fn DogFigure.with_snore(self, below: Rgba, from_feet: Vec2, seconds: F32, pixel: F32) -> Rgba {
  age = fract(seconds * 0.2 + @seed * 7) * 2
  if @alertness > 0.1 or age > 1 { return below }

  point = (from_feet - vec2(@facing * (0.75 + age * 0.2), 0.65 + age * 0.8)) / (0.07 + age * 0.07)
  bars = limb(point.abs(), vec2(0, 1), vec2(0.8, 1), 0.22, 0.22)
  letter = min(bars, limb(point, vec2(-0.8, -1), vec2(0.8, 1), 0.22, 0.22))
  paint(
    below,
    cream,
    coverage(letter * 0.1, pixel) * smoothstep(1, 0.6, age) * smoothstep(0, 0.2, age),
  )
}
