// What the dogs leave in the air and on the ground. Each mark has an age in seconds, and fades.
import shading { Vec2 }

pub const sneeze_seconds: F32 = 5.5
pub const ring_seconds: F32 = 100

// `height` is how far off the ground the nose was.
pub data Sneeze { at: Vec2, height: F32, facing: F32, is_vote: Bool, age: F32 = 0 }

// The circle that a rally treads in the dust.
pub data Ring { at: Vec2, radius: F32, votes: F32, threshold: F32, age: F32 = 0 }

pub data Marks { sneezes: List<Sneeze> = [], rings: List<Ring> = [] }

pub fn Marks.fade(edit self, seconds: F32) {
  for edit sneeze in @sneezes { sneeze.age += seconds }
  for edit ring in @rings { ring.age += seconds }
  @sneezes.retain(sneeze => sneeze.age < sneeze_seconds)
  @rings.retain(ring => ring.age < ring_seconds)
}
