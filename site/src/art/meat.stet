// The meat that hunters carry home and toss to the others.
import shading { Quad, Rgba, Vec2, direction, srgb, transparent, vec2 }
import ../sim/marks { Morsel, morsel_seconds }
import ./shapes { coverage, disk, ink, limb, paint }
import ../sim/plain { slant }

const red = srgb(0xe0303c)
const fat = srgb(0xffb0a0)
const bone = srgb(0xfff6e4)

// A joint on the bone, around the origin.
pub fn joint(below: Rgba, point: Vec2, radius: F32, pixel: F32) -> Rgba {
  boned = ink(below, bone, limb(point, Vec2.zero(), vec2(0.9, 1.3) * radius, 0.03, 0.045), pixel)
  fleshed = ink(
    boned,
    red,
    limb(point, vec2(-0.2, -0.3) * radius, vec2(0.3, 0.45) * radius, radius * 0.9, radius * 0.5),
    pixel,
  )
  paint(fleshed, fat, coverage(disk(point, vec2(-0.35, 0) * radius, radius * 0.25), pixel))
}

fn center(morsel: Morsel) -> Vec2 {
  along = morsel.age / morsel_seconds
  morsel.from.mix(morsel.to, along) * slant - vec2(0, 0.9 - along * 0.3 + along * (1 - along) * 5)
}

pub fn morsel_quad(morsel: Morsel, pixel: F32) -> Quad {
  Quad.square(center(morsel), 0.2 + pixel * 2)
}

pub fn morsel_color(morsel: Morsel, point: Vec2, pixel: F32) -> Rgba {
  tumble = direction(morsel.age * 9 + morsel.from.x * 7) * 0.08
  ink(transparent, red, limb(point - center(morsel), tumble, -tumble, max(0.1, pixel), 0.06), pixel)
}
