// The color of the light, which tints the finished picture so that it all looks like one place.
import shading { Rgb, Rgba, Vec2, black, rgb, smoothstep, white }
import ../sim/sky { Sky }

const moonlight = rgb(0.11, 0.2, 0.52)
const twilight = rgb(0.8, 0.42, 0.6)
const low_sun = rgb(1.04, 0.8, 0.74)
const high_sun = rgb(1.1, 1.1, 1.08)

fn light_at(sun_height: F32) -> Rgb {
  moonlight
    .mix(twilight, smoothstep(-0.28, 0.02, sun_height))
    .mix(low_sun, smoothstep(-0.04, 0.22, sun_height))
    .mix(high_sun, smoothstep(0.2, 0.85, sun_height))
}

// How a color looks at a place and a time. Any part of it that's brighter than white glows by
// itself, and isn't dimmed by night.
pub fn shine(color: Rgb, at: Vec2, sky: Sky) -> Rgb {
  height = sky.sun_height(at)

  // Blue light on yellow grass would make mud, so colors drain away as it gets dark.
  plain_color = color.min(white)
  brightness = plain_color.r * 0.4 + plain_color.g * 0.5 + plain_color.b * 0.1
  drained = plain_color.mix(white * brightness, smoothstep(0.12, -0.2, height) * 0.8)
  drained * light_at(height) + (color - white).max(black)
}

// The color to paint with, for something that should keep its own color after dark.
pub fn glowing(color: Rgb, at: Vec2, sky: Sky) -> Rgb {
  color.mix(white + color * 0.8, sky.darkness(at))
}

// The color to paint with, for something that's known by its hue. It undoes the light's tint, and
// glows where the light is too weak for that.
pub fn untinted(color: Rgb, at: Vec2, sky: Sky) -> Rgb {
  light = light_at(sky.sun_height(at))
  (color / light).min(white) + (color - light).max(black)
}

// Animals catch more moonlight than the grass does, or they'd be lost in it.
pub fn picked_out(color: Rgba, at: Vec2, sky: Sky) -> Rgba {
  (color.rgb() * (1 + sky.darkness(at) * 0.75)).with_alpha(color.a)
}
