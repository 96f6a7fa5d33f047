// Clouds and their shadows.
import shading { Quad, Rgba, Vec2, noise, rgb, smoothstep, srgb, vec2, white }
import ../sim/sky { Sky }
import ../sim/weather { Cloud }
import ./light
import ./shapes { Window, above, coverage, disk, flat, hash, melt }
import ../sim/plain { slant }

const shadow_tint = rgb(0.005, 0.03, 0.1)
const underside = srgb(0xcdd5ec)

const altitude: F32 = 12

pub fn shadow_quad(cloud: Cloud) -> Quad { flat(cloud.at, cloud.radius * 1.3) }

// The shadow is deepest when the sun is high.
pub fn shadow_color(cloud: Cloud, point: Vec2, sky: Sky) -> Rgba {
  offset = (point / slant - cloud.at) / cloud.radius
  lumps = noise(offset * 2.6 + cloud.seed * 90) * 0.4 + noise(offset * 6 + sky.seconds * 0.1) * 0.08
  depth = 0.45 + smoothstep(-0.1, 0.7, sky.sun_height(cloud.at)) * 0.55
  shadow_tint.opaque() * (smoothstep(1.29, 1.17, offset.length() + lumps) * depth * 0.52)
}

pub fn quad(cloud: Cloud) -> Quad {
  Quad.rectangle(
    cloud.at * slant - vec2(0, altitude + cloud.radius * 0.2),
    vec2(1.7, 0.9) * cloud.radius,
    0,
  )
}

// Close to the ground, clouds would be in the way, so only those that the viewer has moved show.
pub fn color_at(cloud: Cloud, picture_point: Vec2, sky: Sky, window: Window) -> Rgba {
  point = (above(cloud.at, picture_point) - vec2(0, altitude)) / cloud.radius
  var puffs: F32 = 1, lit: F32 = 1
  for k in 0..6 {
    across = F32(k) / 2.5 - 1
    radius = 0.11 + (1 - across * across) * 0.09 + hash(vec2(cloud.seed * 500, F32(k))) * 0.11
    center = vec2(across * 0.55, radius * 0.75)
    puffs = melt(puffs, disk(point, center, radius), 0.03)
    lit = min(lit, disk(point, center + vec2(0.02, 0.09), radius))
  }

  pixel = window.pixel / cloud.radius
  color = light.shine(underside.mix(white, coverage(lit, pixel + 0.02)), cloud.at, sky)
  opacity = max(smoothstep(50, 90, window.camera.size.y), smoothstep(0, 3, cloud.moored)) * 0.93
  color.opaque() * (coverage(-melt(-puffs, point.y, 0.05), pixel) * opacity)
}
