// The color of the light, which tints the finished picture so that it all looks like one place.
import shading { Rgb, Vec2, rgb, smoothstep }
import ../sim/sky { Sky }

const moonlight = rgb(0.13, 0.2, 0.52)
const twilight = rgb(0.62, 0.36, 0.56)
const low_sun = rgb(1, 0.78, 0.74)
const high_sun = rgb(1, 1, 1)

pub fn color_at(at: Vec2, sky: Sky) -> Rgb {
  height = sky.sun_height(at)
  moonlight
    .mix(twilight, smoothstep(-0.3, 0, height))
    .mix(low_sun, smoothstep(-0.06, 0.22, height))
    .mix(high_sun, smoothstep(0.2, 0.75, height))
}
