// An impala from the side. Points are in its own units, with x forward and y up.
import shading { Quad, Rgba, Vec2, direction, saturate, sin, smoothstep, srgb, transparent, vec2 }
import ../sim/herd { Antelope }
import ./legs { Gait, to_local }
import ./shapes { coverage, disk, ink, limb, melt, oval, paint, upright }

const russet = srgb(0xb8592a)
const fawn = srgb(0xe39a58)
const belly = srgb(0xfff1dc)
const horn = srgb(0x2e211c)

const leg_length: F32 = 0.95

// `stance` goes from 1.0 to 0.0 as it's pulled down.
pub data AntelopeFigure {
  at: Vec2,
  facing: F32,
  size: F32,
  gait: Gait,
  grazing: F32,
  has_horns: Bool,
  stance: F32,
}

pub fn AntelopeFigure.of(antelope: Antelope, stance: F32 = 1) -> AntelopeFigure {
  AntelopeFigure {
    at: antelope.body.at,
    facing: antelope.body.facing,
    size: antelope.size * 1.1,
    gait: Gait.of(antelope.body),
    grazing: antelope.grazing,
    has_horns: antelope.seed < 0.4 and antelope.size > 0.9,
    stance,
  }
}

pub fn AntelopeFigure.quad(self) -> Quad { upright(@at, 1.35 * @size, 2.9 * @size) }

pub fn AntelopeFigure.color_at(self, picture_point: Vec2, picture_pixel: F32) -> Rgba {
  // At full speed it clears the ground with every bound.
  leap = saturate(sin(@gait.stride + 1)) * smoothstep(0.7, 0.95, @gait.swing) * 0.3
  point = to_local(picture_point, @at, @facing, @size) - vec2(0, leap)
  pixel = picture_pixel / @size
  height = leg_length * (0.25 + @stance * 0.75) + @gait.bounce()
  (hip, shoulder) = (vec2(-0.42, height + 0.03), vec2(0.28, height))
  head = shoulder + vec2(0.36, 0.66).mix(vec2(0.56, -0.58), @grazing * @stance)

  far_legs = @gait.far_side().pair(point - vec2(0.1, 0.02), hip, shoulder, leg_length)
  trunk = melt(limb(point, hip, shoulder, 0.23, 0.24), limb(point, shoulder, head, 0.13, 0.07), 0.1)
  tail = limb(point, hip + vec2(-0.2, 0.1), hip + vec2(-0.36, @gait.swing * 0.4 - 0.12), 0.04, 0.05)
  below_spine = height - point.y
  underside = smoothstep(0.11, 0.14, below_spine) * smoothstep(0.28, 0.24, (point.x + 0.07).abs())
  coat = russet
    .mix(fawn, smoothstep(-0.06, -0.02, below_spine))
    .mix(belly, underside)
    .mix(horn, smoothstep(0.16, 0.08, point.y))

  var color = paint(transparent, russet * 0.35, coverage(far_legs, pixel))
  color = ink(color, belly, tail, pixel)
  color =
    ink(color, coat, melt(trunk, @gait.pair(point, hip, shoulder, leg_length) + 0.012, 0.06), pixel)
  @with_head(color, (point - head).rotate(direction(0.3 + @grazing * 0.8)), pixel)
    * smoothstep(0, 0.2, @stance)
}

fn AntelopeFigure.with_head(self, below: Rgba, point: Vec2, pixel: F32) -> Rgba {
  var color = below
  if @has_horns {
    (bend, sweep) = (vec2(-0.1, 0.3), vec2(-0.34, 0.36))
    horns = min(
      limb(point, Vec2.zero(), bend, 0.04, 0.033),
      min(
        limb(point, bend, sweep, 0.033, 0.027),
        limb(point, sweep, vec2(-0.44, 0.62), 0.027, 0.01),
      ),
    )
    color = paint(color, horn, coverage(horns, pixel))
  }

  color = ink(
    color,
    fawn,
    oval(point.rotate(vec2(0.85, 0.52)), vec2(-0.2, 0.02), vec2(0.13, 0.05)),
    pixel,
  )
  face = russet.mix(belly, smoothstep(-0.03, -0.06, point.y))
  color = ink(color, face, limb(point, Vec2.zero(), vec2(0.27, 0), 0.105, 0.048), pixel)
  paint(
    color,
    horn,
    coverage(min(disk(point, vec2(0.06, 0.03), 0.026), disk(point, vec2(0.3, 0.01), 0.032)), pixel),
  )
}
