// The things on the plain that stay where they are.
import shading { Vec2, smoothstep }
import ./dice { Dice }
import ./plain
import ./sky { Sky }

// `spread` is the radius of its shadow, and `height` is how far up the part that casts it is.
pub table Kind  | spread: F32 | height: F32 {
  acacia        | 3.4         | 4.2
  bush          | 1.1         | 0.3
  termite_mound | 0.7         | 0.7
  sweet_grass   | 0.7         | 0.2
}

// `seed` is from 0.0 to 1.0, and gives each one its own shape.
pub data Landmark { kind: Kind, at: Vec2, scale: F32, seed: F32 }

pub fn Landmark.new(kind: Kind, at: Vec2, edit dice: Dice) -> Landmark {
  Landmark { kind, at, scale: dice.between(0.8, 1.15), seed: dice.between(0, 1) }
}

pub fn Landmark.shadow_at(self, sky: Sky) -> Vec2 {
  @at + sky.shadow(@at) * (@kind.height * @scale)
}

pub fn Landmark.shadow_radius(self) -> F32 { @kind.spread * @scale }

// How far into its shadow a place is, from 0.0 outside to 1.0 inside.
pub fn Landmark.shade(self, at: Vec2, sky: Sky) -> F32 {
  smoothstep(0.5, -0.5, (at - @shadow_at(sky)).length() - @shadow_radius())
}

// Fills the gaps between the dens. Trees and bushes crowd along the river.
pub fn scatter(dens: [Vec2], edit dice: Dice) -> List<Landmark> {
  var landmarks = List<Landmark>()
  for _ in 0..3600 {
    at = plain.anywhere(edit dice)
    is_on_bank = plain.from_river(at) < 15
    if plain.from_river(at) < 8 or not (is_on_bank or dice.chance(0.3)) { continue }
    if dens.any(den => (den - at).length_squared() < 110) { continue }

    kind: Kind = match dice.roll(1, 4) {
      1 => if is_on_bank { :acacia } else { :termite_mound }
      else => :bush
    }

    landmarks.push(Landmark(kind, at, edit dice))
  }

  landmarks
}
