// The patches of shadow that things cast on the ground.
import shading { Quad, Rgba, Vec2, noise, rgb, smoothstep, vec2 }
import ./shapes { flat }
import ../sim/plain { slant }
import ./ground

// Shadows are a wash of violet, which looks cooler than gray does.
const tint = rgb(0.07, 0.05, 0.16)

// `depth` is how far it reaches southward, for each meter that it reaches eastward.
pub data Shadow { at: Vec2, radius: F32, depth: F32 = 1 }

// An animal is long and thin, and so is its shadow. It has none when it's wading.
pub fn Shadow.under(at: Vec2, radius: F32) -> Shadow {
  Shadow { at, radius: radius * smoothstep(0.25, 0, ground.water_depth(at)) + 0.001, depth: 0.3 }
}

pub fn Shadow.quad(self) -> Quad { flat(@at, @radius * 1.2) }

pub fn Shadow.color_at(self, point: Vec2) -> Rgba {
  offset = (point / slant - @at) / vec2(1, @depth)
  dapple = (noise(offset * 1.3 + @radius * 40) - 0.5) * 0.26
  tint.opaque() * (smoothstep(1.03, 0.93, offset.length() / @radius + dapple) * 0.45)
}
