// The bare earth around a den, and its burrow.
import shading { Quad, Rgba, Vec2, noise, smoothstep, srgb, transparent, vec2 }
import ../sim/den { Den, radius }
import ./shapes { coverage, flat, oval, paint }
import ../sim/plain { slant }

const earth = srgb(0xc98f5f)
const scuffed_earth = srgb(0xbb7d50)
const spoil = srgb(0xe0ac78)
const hole = srgb(0x3a2218)

pub fn quad(den: Den) -> Quad { flat(den.at, radius + 2.5) }

pub fn color_at(den: Den, point: Vec2, pixel: F32) -> Rgba {
  at = point / slant
  ragged = noise(at * 0.3) * 2.4 + noise(at * 1.4) * 0.6 - 1.5
  edge = (at - den.at).length() - radius - 0.7 + ragged
  scuffs =
    smoothstep(0.62, 0.68, noise(at * vec2(0.9, 2.4))) * 0.3 + smoothstep(-2.5, 0.5, edge) * 0.6

  mouth = den.burrow * slant
  mound = max(oval(point, mouth, vec2(1.35, 0.85)), oval(point, mouth - vec2(0, 0.8), vec2(2, 1.1)))
  opening = max(oval(point, mouth, vec2(0.55, 0.5)), point.y - mouth.y - 0.14)
  floor = paint(transparent, earth.mix(scuffed_earth, scuffs), coverage(edge, pixel * 2 + 0.1))
  paint(paint(floor, spoil, coverage(mound, pixel)), hole, coverage(opening, pixel))
}
