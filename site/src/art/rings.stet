// A rally's ring has an arc for each vote that it needs. The arcs light up as the votes come in,
// and a failed rally's ring stays in the dust with its gaps, to show how far short it fell. The
// arcs that it did get are dusted with its proposer's color.
import math { tau }
import shading {
  Quad, Rgb, Rgba, Vec2, floor, fract, noise, saturate, sin, smoothstep, srgb, transparent, vec2,
}
import ../sim/marks { Ring, ring_seconds }
import ./shapes { coverage, flat, paint }
import ../sim/plain { slant }
import ../sim/sky { Sky }
import ./light
import ./ranks

const waiting = srgb(0x5a2f20)
const counted = srgb(0xfffbea)
const carried = srgb(0xffd84a)
const dust = srgb(0xefcc9f)

// Powder spreads, so its arcs need wider gaps than lit ones if they're to be counted.
const powder_margin: F32 = 0.75

pub fn quad(ring: Ring) -> Quad { flat(ring.at, ring.radius + 1.6) }

// `distance` is from the middle line of the nearest arc.
data Arc { distance: F32, has_vote: Bool }

// The arcs go clockwise from the top, and each stops `margin` short of both ends of its share.
fn nearest_arc(ring: Ring, point: Vec2, margin: F32) -> Arc {
  offset = point / slant - ring.at
  around = fract((offset.x + 0.00001).atan2(-offset.y) / tau) * ring.threshold
  length = ring.radius * tau / ring.threshold
  past_end = max((fract(around) - 0.5).abs() * length - length / 2 + margin, 0)
  Arc {
    distance: vec2(offset.length() - ring.radius, past_end).length(),
    has_vote: floor(around) < ring.votes,
  }
}

pub fn open_color(ring: Ring, point: Vec2, sky: Sky, pixel: F32) -> Rgba {
  arc = nearest_arc(ring, point, margin: 0.45)
  width = max(0.17, pixel * 0.9)
  line = coverage(arc.distance - width, pixel * 1.3)
  if not arc.has_vote { return paint(transparent, waiting, line * 0.5) }

  is_carried = ring.votes >= ring.threshold
  color = if is_carried { carried } else { counted }
  glow = smoothstep(1.1, 0, arc.distance).powi(2)
    * (if is_carried { 0.45 + sin(sky.seconds * 9) * 0.15 } else { 0.15 })
  paint(paint(transparent, color, glow), light.glowing(color, ring.at, sky), line)
}

pub data FailedRing { ring: Ring, color: Rgb }

pub fn FailedRing.of(ring: Ring, sky: Sky) -> FailedRing {
  color = srgb(ranks.color(ring.rank) else panic("a pup can't propose"))
  FailedRing { ring, color: light.untinted(color, ring.at, sky) }
}

// The wind wears it away in patches.
pub fn FailedRing.color_at(self, point: Vec2, pixel: F32) -> Rgba {
  ring = @ring
  arc = nearest_arc(ring, point, margin: powder_margin)
  grain = noise(point * 3.1) * 0.6 + noise(point * 9) * 0.4
  left = smoothstep(-0.2, 0.5, 1 - ring.age / ring_seconds * 1.2 - grain * 0.4)
  trodden = ((point / slant - ring.at).length() - ring.radius).abs() + (grain - 0.5) * 0.3
  width = max(0.11, pixel * 0.5)

  rim = paint(transparent, dust, smoothstep(width + 0.4, width + 0.15, trodden) * 0.5)
  if not arc.has_vote { return rim * left }

  // The powder thins out into specks, which from far away would only flicker. The pale dust gives
  // way to it, so as not to outline it.
  thickness = smoothstep(width + 0.47, 0.05, arc.distance + (grain - 0.5) * 0.2)
  specks = (noise(point.rotate(vec2(0.8, 0.6)) * 17) - 0.5) * smoothstep(0.12, 0.04, pixel)
  below = rim * smoothstep(0.3, powder_margin, arc.distance)
  paint(below, @color, saturate(thickness * (1 + specks * (1 - thickness) * 4.5))) * left
}
