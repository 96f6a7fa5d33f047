// The viewer leads a herd to a tuft of sweet grass. It follows for 15 seconds, or until just after
// it arrives if those don't bring it within two meters.
import shading { Vec2 }

const usual_seconds: F32 = 15
const arrival_reach: F32 = 2
const top_speed: F32 = 13

// A herd slows as it nears the grass, to this many meters a second for each meter that's left.
const speed_per_meter: F32 = 1.2

// The grass withers through this last part of a lead.
const withering_seconds: F32 = 1

// A herd that arrives in that last part is already so near that it averages less than this speed.
const closing_speed: F32 = 5

// After a long run, a herd gets this long to slow down and stay a moment by grass that's whole.
const settling_seconds: F32 = 2

// `to` is where the grass is.
pub type Lead { pub readonly to: Vec2, seconds_left: F32 = usual_seconds }

pub fn Lead.new(to: Vec2) -> Lead { Lead { to } }

// The lead that's left after a step, if any. Once the grass is due to wither, a herd gets its extra
// time as soon as it's sure to fall short. If that waited until the time was up, the grass would
// vanish and spring up again.
pub fn Lead.after(self, seconds: F32, herd_at: Vec2) -> Lead? {
  (left, distance) = (max(@seconds_left - seconds, 0), (@to - herd_at).length())
  can_still_cover = if left > 0 { @seconds_left * closing_speed } else { 0 }
  will_fall_short = left < withering_seconds and distance > arrival_reach + can_still_cover
  if will_fall_short {
    return Lead { to: @to, seconds_left: seconds_to_arrive(distance) }
  }

  if left == 0 { none } else { Lead { to: @to, seconds_left: left } }
}

fn seconds_to_arrive(distance: F32) -> F32 {
  distance / top_speed + (settling_seconds + withering_seconds)
}

pub fn Lead.velocity(self, herd_at: Vec2) -> Vec2 {
  way = @to - herd_at
  way * min(speed_per_meter, top_speed / max(way.length(), 0.001))
}

// It goes from 1.0 while the grass is whole to 0.0 as the lead ends.
pub fn Lead.grass_scale(self) -> F32 { min(@seconds_left / withering_seconds, 1) }
