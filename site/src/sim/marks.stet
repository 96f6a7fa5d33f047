// What the dogs leave in the air and on the ground. Each mark has an age in seconds, and fades.
import shading { Vec2 }
import ../rules/council { Rank }

pub const sneeze_seconds: F32 = 5.5
pub const ring_seconds: F32 = 100
pub const dust_seconds: F32 = 4
pub const morsel_seconds: F32 = 0.6

// `height` is how far off the ground the nose was.
pub data Sneeze { at: Vec2, height: F32, facing: F32, is_vote: Bool, age: F32 = 0 }

// The circle that a rally treads in the dust. `rank` is its proposer's.
pub data Ring { at: Vec2, radius: F32, rank: Rank, votes: F32, threshold: F32, age: F32 = 0 }

pub data Dust { at: Vec2, size: F32, age: F32 = 0 }

// A mouthful on its way from a hunter to another dog.
pub data Morsel { from: Vec2, to: Vec2, age: F32 = 0 }

pub data Marks {
  sneezes: List<Sneeze> = [],
  rings: List<Ring> = [],
  dust: List<Dust> = [],
  morsels: List<Morsel> = [],
}

pub fn Marks.fade(edit self, seconds: F32) {
  for edit sneeze in @sneezes { sneeze.age += seconds }
  for edit ring in @rings { ring.age += seconds }
  for edit puff in @dust { puff.age += seconds }
  for edit morsel in @morsels { morsel.age += seconds }

  @sneezes.retain(sneeze => sneeze.age < sneeze_seconds)
  @rings.retain(ring => ring.age < ring_seconds)
  @dust.retain(puff => puff.age < dust_seconds)
  @morsels.retain(morsel => morsel.age < morsel_seconds)
}
