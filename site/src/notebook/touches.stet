// Whether the viewer had a hand in a pack's rally. The times are the plain's, in seconds.
import shading { Vec2 }
import ../sim/herd { Herd }
import ../sim/weather { Cloud }

// A touch nudges the rally that's open, and any that opens within this long.
const lingering_seconds = 20.0

// A herd touches a pack from this many meters away.
const herd_reach: F32 = 14

// One pack's. A later touch counts for any rally that an earlier one would, so one is enough.
pub type Touches { latest: F64? = none, rally_opened: F64? = none }

pub fn Touches.new() -> Touches { Touches {} }

pub fn Touches.add(edit self, now: F64) { @latest = now }

// A rally opened when it was first seen.
pub fn Touches.see_rally(edit self, now: F64) {
  if @rally_opened is none { @rally_opened = now }
}

// Returns whether the rally was nudged.
pub fn Touches.close_rally(edit self, now: F64) -> Bool {
  opened = @rally_opened.take() else now
  @latest is some(touched) and opened - touched <= lingering_seconds
}

pub fn is_under(den: Vec2, cloud: Cloud) -> Bool { (cloud.at - den).length() < cloud.radius }

pub fn is_near(den: Vec2, herd: Herd) -> Bool { (herd.at - den).length() <= herd_reach }
