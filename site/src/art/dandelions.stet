// A vote swells into a dandelion clock above the dog's nose, and then blows away seed by seed. Any
// other sneeze is a small gray one that drops to the ground.
import gpu
import shading {
  Quad, Rgba, Vec2, direction, exp, mix, saturate, sin, smoothstep, sqrt, srgb, transparent, vec2,
}
import ../sim/marks { Sneeze, sneeze_seconds }
import ../sim/sky { Sky, wind }
import ./shapes { coverage, disk, hash, limb, paint }
import ../sim/plain { slant }

const seed_count = 44

// Turning by this much each time spreads seeds evenly over a ball.
const golden_angle: F32 = 2.39996

const down = srgb(0xffffff)
const husk = srgb(0xffe08a)
const stem_green = srgb(0xd9f0a0)
const dud = srgb(0x5d5866)

// A seed's stalk runs from `root` to `tip`, where its parachute is. Both are in the picture.
pub data Seed { root: Vec2, tip: Vec2, size: F32, opacity: F32, is_vote: Bool }

// The seeds keep no state, since a sneeze's age says where each one is.
pub fn seeds(sneezes: gpu.Buffer<Sneeze>, pixel: F32) -> gpu.Buffer<Seed> {
  gpu.Buffer.filled_by(
    sneezes.size * seed_count,
    k => seed_of(sneezes.items()[k / seed_count], F32(k % seed_count), pixel),
  )
}

fn nose(sneeze: Sneeze) -> Vec2 { sneeze.at * slant - vec2(0, sneeze.height) }

// It starts out above zero, so that a tickle shows even while the world is paused.
// From far away, sneezes are drawn larger than life so that they can still be seen.
fn radius(sneeze: Sneeze, pixel: F32) -> F32 {
  (1 - exp((sneeze.age + 0.03) * -7)) * max(1, sqrt(pixel * 14))
    * (if sneeze.is_vote { 1 } else { 0.42 })
}

fn center(sneeze: Sneeze, pixel: F32) -> Vec2 {
  nose(sneeze) + vec2(sneeze.facing * 0.8, -1.7 - sneeze.age * 0.15) * radius(sneeze, pixel)
}

fn seed_of(sneeze: Sneeze, number: F32, pixel: F32) -> Seed {
  luck = hash(sneeze.at * 10 + number * 7)
  (root, size) = (center(sneeze, pixel), radius(sneeze, pixel))

  // The seeds point every way, so those that point at the viewer look short.
  toward_viewer = (number + 0.5) / F32(seed_count)
  outward = direction(number * golden_angle) * sqrt(1 - toward_viewer * toward_viewer)
  if not sneeze.is_vote {
    fallen = root + vec2(0, sneeze.age * sneeze.age * (0.15 + luck * 0.25))
    opacity = smoothstep(1.8, 0.8, sneeze.age)
    return Seed { root: fallen, tip: fallen + outward * size, size, opacity, is_vote: false }
  }

  flight = max(sneeze.age - 1.1 - luck * 1.1, 0)
  flutter = sin(flight * 2.5 + luck * 40) * min(flight, 1)
  drift = outward * (1.3 * (1 - exp(flight * -1.6)))
    + (wind * (0.6 + luck) - vec2(0, 0.45)) * (flight * flight / (flight + 0.6))
    + vec2(0, flutter * 0.15)

  // Once it's loose, a seed hangs from its parachute.
  stalk = outward.mix(vec2(flutter * 0.15 + 0.1, -0.42), smoothstep(0, 0.8, flight))
  tip = root + (outward + drift) * size
  opacity = smoothstep(sneeze_seconds, sneeze_seconds - 2.2, sneeze.age + luck * 0.6)
  Seed { root: tip - stalk * size, tip, size, opacity, is_vote: true }
}

pub fn Seed.quad(self, pixel: F32) -> Quad { Quad.stroke(@root, @tip, @size * 0.22 + pixel) }

pub fn Seed.color_at(self, point: Vec2, pixel: F32) -> Rgba {
  hair = max(@size * 0.008, pixel * 0.3)
  from_tip = point - @tip
  reach = from_tip.length() / max(@size * 0.2, pixel)

  // The hairs of the parachute blur into a soft dot when they're too fine to see.
  hairs = smoothstep(0.2, 0.9, sin((from_tip.y + 0.00001).atan2(from_tip.x) * 9))
  fluff =
    mix(0.55, hairs * 0.9 + 0.12, smoothstep(2, 6, @size * 0.2 / pixel)) * smoothstep(1, 0.7, reach)
  stalk = coverage(limb(point, @root, @tip, hair, hair), pixel) * 0.5
  white = paint(
    transparent,
    if @is_vote { down } else { dud },
    max(max(fluff, stalk), smoothstep(0.35, 0.1, reach)),
  )
  paint(
    white,
    if @is_vote { husk } else { dud },
    coverage(disk(point, @root, @size * 0.035), pixel),
  ) * @opacity
}

pub fn stem_quad(sneeze: Sneeze, pixel: F32) -> Quad {
  Quad.square(center(sneeze, pixel), if sneeze.is_vote { radius(sneeze, pixel) * 5 } else { 0 })
}

// The stem shows whose vote it was. After dark, it has a glow around it too.
pub fn stem_color(sneeze: Sneeze, point: Vec2, sky: Sky, pixel: F32) -> Rgba {
  (foot, head) = (nose(sneeze), center(sneeze, pixel))
  along = saturate((point.y - foot.y) / min(head.y - foot.y, -0.001))
  bowed = point - vec2(sneeze.facing * along * (1 - along) * 0.7, 0)
  stem = coverage(limb(bowed, foot, head, 0.015, 0.04), pixel) * smoothstep(1.7, 1, sneeze.age)

  nearness = smoothstep(5, 0, (point - head).length() / max(radius(sneeze, pixel), 0.001))
  glow =
    husk * (nearness.powi(3) * smoothstep(3.5, 0.5, sneeze.age) * sky.darkness(sneeze.at) * 0.25)
  paint(glow.with_alpha(0), stem_green, stem)
}
