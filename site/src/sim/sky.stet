// The time of day, and the heat and the shadows that come with it.
import math { pi }
import shading { Vec2, cos, fract, sin, smoothstep, vec2 }
import ./plain

pub const day_seconds = 180.0

// A day runs from 0.0 at sunrise to 1.0 at the next. Nights are short, as there's less to see.
const sunset: F32 = 0.78

// The sun reaches the east of the plain this much of a day before the west.
const head_start: F32 = 0.08

pub const wind = vec2(0.9, -0.25)

// `phase` is the time of day in the middle of the plain. `seconds` drives whatever sways or
// glitters, and starts again each hour so that an F32 can hold it.
pub data Sky { phase: F32, seconds: F32 }

pub fn Sky.at(time: F64) -> Sky {
  Sky { phase: F32((time / day_seconds).floor_mod(1.0)), seconds: F32(time.floor_mod(3600.0)) }
}

fn Sky.phase_at(self, at: Vec2) -> F32 { fract(@phase + (at.x / plain.size.x - 0.5) * head_start) }

// This is 1.0 at noon, 0.0 on the horizon and negative at night.
pub fn Sky.sun_height(self, at: Vec2) -> F32 {
  phase = @phase_at(at)
  if phase < sunset {
    sin(pi * phase / sunset)
  } else {
    sin(pi * (phase - sunset) / (1 - sunset)) * -0.4
  }
}

pub fn Sky.darkness(self, at: Vec2) -> F32 { smoothstep(0.08, -0.22, @sun_height(at)) }

// How hot it is out of the shade, from 0.0 to 1.0.
pub fn Sky.heat(self, at: Vec2) -> F32 { smoothstep(0.55, 1.02, @sun_height(at)) }

// Where the top of something that's a meter tall casts its shadow. By night the moon takes over,
// and swings the shadows back for the morning.
pub fn Sky.shadow(self, at: Vec2) -> Vec2 {
  phase = @phase_at(at)
  turn = if phase < sunset { phase / sunset } else { (1 - phase) / (1 - sunset) }
  vec2(cos(pi * turn) * -0.8, 0.25)
}

pub type Period = dawn | morning | noon | afternoon | dusk | night

pub fn Sky.period(self, at: Vec2) -> Period {
  phase = @phase_at(at)
  if phase < 0.13 {
    :dawn
  } else if phase < 0.28 {
    :morning
  } else if phase < 0.5 {
    :noon
  } else if phase < 0.65 {
    :afternoon
  } else if phase < 0.81 {
    :dusk
  } else {
    :night
  }
}

// Which day it is at a place. The world's time begins on day 1, and each dawn there begins another.
pub fn day(time: F64, at: Vec2) -> Int {
  // Counting back to this place's own sunrise makes the day turn just as its period does.
  (time / day_seconds - Sky.at(time).phase_at(at)).round().to_int_clamped() + 1
}
