// A pack's home: a patch of trampled earth, with a burrow and an acacia at the back of it.
import shading { Vec2, vec2 }
import ./dice { Dice }
import ./scenery { Landmark }
import ./sky { Sky }

pub const radius: F32 = 6.5

pub data Den { at: Vec2, burrow: Vec2, tree: Landmark }

pub fn Den.new(at: Vec2, edit dice: Dice) -> Den {
  side: F32 = if dice.chance(0.5) { 1 } else { -1 }
  Den {
    at,
    burrow: at + vec2(side * 3.4, -3.2),
    tree: Landmark(:acacia, at + vec2(side * -1.8, -4.6), edit dice),
  }
}

// The hotter it is, the likelier a dog is to lie down under the tree.
pub fn Den.choose_bed(self, sky: Sky, taken: [Vec2], edit dice: Dice) -> Vec2 {
  (middle, reach) = if dice.chance(sky.heat(@at) * 0.7) {
    (@tree.shadow_at(sky), @tree.shadow_radius() - 0.4)
  } else {
    (@at, radius - 0.8)
  }

  // It tries a few places, and puts up with the last if they're all crowded.
  obstacles = taken + [@burrow, @tree.at]
  for _ in 0..8 {
    bed = middle + dice.within(reach)
    if obstacles.all(other => (other - bed).length_squared() > 3) { return bed }
  }

  middle + dice.within(reach)
}
