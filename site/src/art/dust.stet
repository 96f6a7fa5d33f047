// The dust that hunters kick up, which draws their path across the plain.
import shading { Quad, Rgba, Vec2, noise, smoothstep, sqrt, srgb, vec2 }
import ../sim/marks { Dust, dust_seconds }
import ../sim/sky { wind }
import ../sim/plain { slant }

const color = srgb(0xfbead0)

fn center(puff: Dust) -> Vec2 {
  puff.at * slant + (wind * 0.35 - vec2(0, 0.2)) * puff.age - vec2(0, 0.3)
}

fn radius(puff: Dust) -> F32 { puff.size * (0.5 + sqrt(puff.age) * 0.6) }

pub fn quad(puff: Dust) -> Quad { Quad.square(center(puff), radius(puff)) }

pub fn color_at(puff: Dust, point: Vec2) -> Rgba {
  offset = (point - center(puff)) / radius(puff) * vec2(1, 1.35)
  billow = offset.length() + noise(offset * 2.2 + puff.at) * 0.4
  fading = (1 - puff.age / dust_seconds) * smoothstep(0, 0.2, puff.age)
  color.opaque() * (smoothstep(1.05, 0.8, billow) * fading * 0.5)
}
