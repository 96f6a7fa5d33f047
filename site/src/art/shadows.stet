// The patches of shadow that things cast on the ground.
import shading { Quad, Rgba, Vec2, noise, rgb, smoothstep, vec2, white }
import ./shapes { flat }
import ../sim/plain { slant }

const tint = rgb(0.55, 0.56, 0.76)

// `depth` is how far it reaches southward, for each meter that it reaches eastward.
pub data Shadow { at: Vec2, radius: F32, depth: F32 = 1 }

// An animal is long and thin, and so is its shadow.
pub fn Shadow.under(at: Vec2, radius: F32) -> Shadow { Shadow { at, radius, depth: 0.3 } }

pub fn Shadow.quad(self) -> Quad { flat(@at, @radius * 1.2) }

// The color is for multiplying, so white leaves the ground as it is.
pub fn Shadow.color_at(self, point: Vec2) -> Rgba {
  offset = (point / slant - @at) / vec2(1, @depth)
  dapple = (noise(offset * 1.3 + @radius * 40) - 0.5) * 0.26
  white.mix(tint, smoothstep(1.03, 0.93, offset.length() / @radius + dapple)).opaque()
}
