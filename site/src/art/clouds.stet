// Clouds and their shadows.
import shading { Camera2d, Quad, Rgba, Vec2, noise, rgb, smoothstep, srgb, vec2, white }
import ../sim/sky { Sky }
import ../sim/weather { Cloud }
import ./light
import ./shapes { Window, above, coverage, disk, flat, hash, melt }
import ../sim/plain { slant }

const shadow_tint = rgb(0.005, 0.03, 0.1)
const underside = srgb(0xcdd5ec)

const altitude: F32 = 12
const puff_count = 6

pub fn shadow_quad(cloud: Cloud) -> Quad { flat(cloud.at, cloud.radius * 1.3) }

// The shadow is deepest when the sun is high.
pub fn shadow_color(cloud: Cloud, point: Vec2, sky: Sky) -> Rgba {
  offset = (point / slant - cloud.at) / cloud.radius
  lumps = noise(offset * 2.6 + cloud.seed * 90) * 0.4 + noise(offset * 6 + sky.seconds * 0.1) * 0.08
  depth = 0.45 + smoothstep(-0.1, 0.7, sky.sun_height(cloud.at)) * 0.55
  shadow_tint.opaque() * (smoothstep(1.29, 1.17, offset.length() + lumps) * depth * 0.52)
}

// `puffs` are the radii of its lumps. They're worked out on the CPU, since a GPU may get another
// hash, and a press has to find the shape that was drawn.
pub data CloudFigure { cloud: Cloud, puffs: [F32; puff_count] }

pub fn CloudFigure.of(cloud: Cloud) -> CloudFigure {
  var puffs = [F32(0); puff_count]
  for k in 0..puff_count {
    puffs[k] =
      0.11 + (1 - across(k) * across(k)) * 0.09 + hash(vec2(cloud.seed * 500, F32(k))) * 0.11
  }

  CloudFigure { cloud, puffs }
}

// From -1.0 for the westmost puff to 1.0 for the eastmost.
fn across(puff: Int) -> F32 { F32(puff) / 2.5 - 1 }

pub fn CloudFigure.quad(self) -> Quad {
  Quad.rectangle(
    @cloud.at * slant - vec2(0, altitude + @cloud.radius * 0.2),
    vec2(1.7, 0.9) * @cloud.radius,
    0,
  )
}

// How far a point is outside the whole cloud, and outside its sunlit part, in its radii.
fn CloudFigure.distances(self, picture_point: Vec2) -> (F32, F32) {
  point = (above(@cloud.at, picture_point) - vec2(0, altitude)) / @cloud.radius
  var whole: F32 = 1, lit: F32 = 1
  for k, radius in @puffs {
    center = vec2(across(k) * 0.55, radius * 0.75)
    whole = melt(whole, disk(point, center, radius), 0.03)
    lit = min(lit, disk(point, center + vec2(0.02, 0.09), radius))
  }

  (-melt(-whole, point.y, 0.05), lit)
}

// Close to the ground, clouds would be in the way, so only those that the viewer has moved show.
fn showing(cloud: Cloud, camera: Camera2d) -> F32 {
  max(smoothstep(50, 90, camera.size.y), smoothstep(0, 3, cloud.moored))
}

pub fn CloudFigure.color_at(self, picture_point: Vec2, sky: Sky, window: Window) -> Rgba {
  (whole, lit) = @distances(picture_point)
  pixel = window.pixel / @cloud.radius
  color = light.shine(underside.mix(white, coverage(lit, pixel + 0.02)), @cloud.at, sky)
  color.opaque() * (coverage(whole, pixel) * showing(@cloud, window.camera) * 0.93)
}

// The position in the list of the top cloud that's drawn over a place on the plain. One that's more
// than half faded out doesn't count.
pub fn top_over(clouds: [Cloud], at: Vec2, camera: Camera2d) -> Size? {
  clouds.find_last_where(
    cloud => showing(cloud, camera) >= 0.5 and CloudFigure.of(cloud).distances(at * slant).0 < 0
  )
}
