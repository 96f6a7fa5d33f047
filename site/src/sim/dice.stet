// All of the world's luck comes from one seed, so the same seed and touches give the same story.
import math { tau }
import shading { Vec2, direction, sqrt }

// This is the Mulberry32 generator. The plain rolls thousands of times a step, and the 64-bit
// arithmetic of the `random` library is too slow for that in a browser.
pub type Dice { state: u32 }

pub fn Dice.new(seed: u32) -> Dice { Dice { state: seed } }

fn Dice.next(edit self) -> u32 {
  @state = @state +% 0x6d2b79f5
  var bits = (@state ^ (@state >> 15)) *% (@state | 1)
  bits = bits ^ (bits +% ((bits ^ (bits >> 7)) *% (bits | 61)))
  bits ^ (bits >> 14)
}

pub fn Dice.between(edit self, low: F32, high: F32) -> F32 {
  low + (high - low) * (F32(@next() >> 8) / 0x1000000)
}

// A whole number from `low` to `high`, including both.
pub fn Dice.roll(edit self, low: Int, high: Int) -> Int { low + Int(@next()) % (high - low + 1) }

pub fn Dice.chance(edit self, probability: F32) -> Bool { @between(0, 1) < probability }

// Any point of a disk around the origin, each as likely as the next.
pub fn Dice.within(edit self, radius: F32) -> Vec2 {
  direction(@between(0, tau)) * (radius * sqrt(@between(0, 1)))
}
