// Small clouds drift across the plain, and their shadows bring relief from the heat.
import shading { Vec2, modulo, saturate, smoothstep, vec2 }
import ./dice { Dice }
import ./plain
import ./sky { Sky, wind }

// A cloud that the viewer has moved stays put for this long, and then the wind takes it again.
const moored_seconds: F32 = 40

// Clouds go this far beyond one edge of the plain before they come back in at the other.
const margin: F32 = 32

// `at` and `radius` are its shadow's. It's held at `mooring` for `moored` more seconds.
pub data Cloud { at: Vec2, radius: F32, seed: F32, mooring: Vec2 = Vec2.zero(), moored: F32 = 0 }

pub fn Cloud.new(edit dice: Dice) -> Cloud {
  Cloud { at: plain.anywhere(edit dice), radius: dice.between(9.5, 14), seed: dice.between(0, 1) }
}

pub fn Cloud.pull_to(edit self, place: Vec2) {
  @mooring = place
  @moored = moored_seconds
}

pub fn Cloud.step(edit self, seconds: F32) {
  @moored = max(@moored - seconds, 0)
  if @moored > 0 {
    @at = @at.mix(@mooring, saturate(seconds * 4))
    return
  }

  (drifted, span) = (@at + wind * ((0.5 + @seed * 0.4) * seconds) + margin, plain.size + margin * 2)
  @at = vec2(modulo(drifted.x, span.x), modulo(drifted.y, span.y)) - margin
}

// The position in the list of the cloud whose shadow is nearest.
pub fn nearest(clouds: [Cloud], to: Vec2) -> Size? {
  least = try clouds.map(cloud => (cloud.at - to).length()).min()
  clouds.find_where(cloud => (cloud.at - to).length() == least)
}

pub data Weather { sky: Sky, clouds: [Cloud] }

// How hot it is at a place, away from any tree. Every dog asks at every thought, so this is quick
// to pass over a cloud that's far away.
pub fn Weather.heat(self, at: Vec2) -> F32 {
  var heat = @sky.heat(at)
  if heat == 0 { return 0 }
  for cloud in @clouds {
    if (at.x - cloud.at.x).abs() > cloud.radius * 1.1 { continue }
    heat *= smoothstep(0.7, 1.1, (at - cloud.at).length() / cloud.radius)
  }

  heat
}
