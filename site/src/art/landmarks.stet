// Acacias, bushes, termite mounds and the sweet grass that the viewer leads a herd with.
import shading { Quad, Rgba, Vec2, noise, sin, smoothstep, srgb, transparent, vec2 }
import ../sim/scenery { Landmark }
import ../sim/sky { Sky }
import ./shapes { above, coverage, hash, ink, limb, melt, oval, paint, upright }

const bark = srgb(0x4d3528)
const shaded_leaves = srgb(0x2f5540)
const leaves = srgb(0x54803f)
const sunlit_leaves = srgb(0x93ad4e)
const fresh_green = srgb(0x9be05a)
const shaded_clay = srgb(0x94502f)
const clay = srgb(0xcf8650)

pub fn quad(landmark: Landmark) -> Quad {
  size = if landmark.kind is :acacia { vec2(4.4, 6.2) } else { vec2(1.6, 2.3) }
  upright(landmark.at, size.x * landmark.scale, size.y * landmark.scale)
}

pub fn color_at(landmark: Landmark, point: Vec2, sky: Sky, pixel: F32) -> Rgba {
  local = above(landmark.at, point) / landmark.scale
  match landmark.kind {
    :acacia => acacia(local, landmark.seed, sky, pixel)
    :bush => foliage(transparent, local, vec2(0, 0.3), vec2(1.15, 0.85), landmark.seed, pixel)
    :termite_mound => termite_mound(local, landmark.seed, pixel)
    :sweet_grass => sweet_grass(local, sky, pixel)
  }
}

// The trunk forks into four boughs, and each holds up a flat plate of leaves.
fn acacia(point: Vec2, seed: F32, sky: Sky, pixel: F32) -> Rgba {
  fork = vec2(seed - 0.5, 1.7)
  var wood = limb(point, Vec2.zero(), fork, 0.22, 0.15)
  var canopy = transparent
  for k in 0..4 {
    side = (F32(k % 2) * 2 - 1) * (if k < 2 { 0.9 } else { 2.05 })
    luck = hash(vec2(seed * 500, F32(k)))
    sway = sin(sky.seconds * 0.9 + seed * 20 + F32(k)) * 0.05
    tip = vec2(side + sway, 5.1 - side.abs() * 0.55 + luck * 0.55)
    elbow = fork.mix(tip, 0.5) + vec2(side * 0.14, -0.1)
    wood = min(wood, min(limb(point, fork, elbow, 0.12, 0.08), limb(point, elbow, tip, 0.08, 0.04)))
    canopy = foliage(canopy, point, tip, vec2(1.55 + luck * 0.45, 0.6), luck, pixel)
  }

  paint(transparent, bark, coverage(wood, pixel)) * (1 - canopy.a) + canopy
}

// A dome of leaves with a flat underside, in three tones.
fn foliage(below: Rgba, point: Vec2, center: Vec2, radii: Vec2, seed: F32, pixel: F32) -> Rgba {
  offset = point - center
  if offset.x.abs() > radii.x + 0.3 or offset.y.abs() > radii.y + 0.3 { return below }

  clumps = noise(offset * vec2(3.2, 5.5) + seed * 90) - 0.5
  dome = oval(offset, Vec2.zero(), radii * vec2(1, if offset.y < 0 { 0.45 } else { 1 }))
  height = offset.y + clumps * 0.4 * radii.y
  color = shaded_leaves
    .mix(leaves, coverage(-height, pixel))
    .mix(sunlit_leaves, coverage(radii.y * 0.5 - height + offset.x.abs() * 0.04, pixel))
  paint(below, color, coverage(dome + clumps * 0.2, pixel))
}

fn termite_mound(point: Vec2, seed: F32, pixel: F32) -> Rgba {
  spire = limb(point, Vec2.zero(), vec2(seed * 0.3 - 0.2, 1.8), 0.5, 0.08)
  turret = limb(point, vec2(0.4, 0), vec2(0.5, 0.5 + seed * 0.6), 0.35, 0.08)
  furrows = noise(point * vec2(7, 1.6) + seed * 90) - 0.5
  mound = max(melt(spire, turret, 0.15) + furrows * 0.08, -0.12 - point.y + point.x * point.x * 0.2)
  color = shaded_clay.mix(clay, smoothstep(-0.1, 0, point.x + furrows * 0.5))
  paint(transparent, color, coverage(mound, pixel))
}

fn sweet_grass(point: Vec2, sky: Sky, pixel: F32) -> Rgba {
  var color = transparent
  for k in 0..7 {
    spread = F32(k * 3 % 7) / 3 - 1
    tip = vec2(spread + sin(sky.seconds * 3 + F32(k)) * 0.08, 1.9 - spread * spread * 0.8)
    color = ink(color, fresh_green, limb(point, vec2(spread * 0.25, 0), tip, 0.11, 0.02), pixel)
  }

  color
}
