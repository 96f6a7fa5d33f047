// How a four-legged animal gets about.
import math { tau }
import shading { Vec2, clamp, modulo, saturate, sqrt }

// `facing` goes from -1.0 for west to 1.0 for east as the animal turns, and `stride` is the angle
// that its legs have reached in their cycle.
pub data Body { at: Vec2, velocity: Vec2 = Vec2.zero(), facing: F32 = 1, stride: F32 = 0 }

// Moves a value toward a goal, most of the way in `1 / rate` seconds.
pub fn ease(value: F32, goal: F32, rate: F32, seconds: F32) -> F32 {
  value + (goal - value) * saturate(rate * seconds)
}

pub fn Body.speed(self) -> F32 { @velocity.length() }

pub fn Body.is_near(self, place: Vec2, reach: F32) -> Bool {
  (place - @at).length_squared() < reach * reach
}

// It slows down as it arrives.
pub fn Body.head_for(edit self, goal: Vec2, top_speed: F32, seconds: F32) {
  way = goal - @at
  wanted = way * min(2.5, top_speed / max(way.length(), 0.001))
  @velocity = @velocity.mix(wanted, saturate(6 * seconds))
  @at += @velocity * seconds

  // A faster animal takes longer steps as well as quicker ones.
  @stride = modulo(@stride + sqrt(@speed()) * 6 * seconds, tau)
  if @velocity.x.abs() > 0.4 { @turn_to(@at + @velocity, seconds) }
}

pub fn Body.turn_to(edit self, place: Vec2, seconds: F32) {
  @facing = clamp(@facing + (place.x - @at.x).sign() * 9 * seconds, -1, 1)
}
