// The legs of anything that has four. Points are in the animal's own units, with x forward and y
// up.
import shading { Vec2, cos, saturate, sin, vec2 }
import ../sim/body { Body }
import ./shapes { above, limb }

// `swing` is how far the feet travel, from 0.0 at a standstill to 1.0 at a gallop.
pub data Gait { stride: F32, swing: F32 }

pub fn Gait.of(body: Body) -> Gait {
  Gait {
    stride: body.stride,
    swing: saturate(body.speed() * 0.6) * 0.5 + saturate(body.speed() / 7) * 0.5,
  }
}

// How far the body is off the ground at this point of a bound.
pub fn Gait.bounce(self) -> F32 { (sin(@stride + 1) + 1) * @swing * @swing * 0.07 }

// At a trot the legs of a pair take turns, and at a gallop they move almost together.
pub fn Gait.far_side(self) -> Gait {
  Gait { stride: @stride + 3.1 - @swing * @swing * 2.3, swing: @swing }
}

// The hind leg and the foreleg of one side.
pub fn Gait.pair(self, point: Vec2, hip: Vec2, shoulder: Vec2, height: F32) -> F32 {
  min(@leg(point, hip, height, true), @leg(point, shoulder, height, false))
}

// The leg is `height` long when it's straight, and folds forward as `top` comes down.
fn Gait.leg(self, point: Vec2, top: Vec2, height: F32, is_hind: Bool) -> F32 {
  turn = @stride + (if is_hind { 2.8 } else { 0 })
  folded = saturate(1 - top.y / height)
  foot = vec2(
    top.x + sin(turn) * @swing * height * 0.6 + folded * 0.55,
    0.03 + saturate(cos(turn)) * @swing * height * 0.3 + @bounce(),
  )
  knee = top.mix(foot, 0.55) + vec2(if is_hind { -0.09 } else { foot.y * 0.4 }, folded * -0.08)
  min(
    limb(point, top, knee, if is_hind { 0.13 } else { 0.09 }, 0.045),
    limb(point, knee, foot, 0.045, 0.04),
  )
}

// Converts a point of the picture to an animal's own units. It looks thinner as it turns around.
pub fn to_local(point: Vec2, at: Vec2, facing: F32, size: F32) -> Vec2 {
  above(at, point) / vec2(size * max(facing.abs(), 0.35).copysign(facing), size)
}
