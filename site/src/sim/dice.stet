// All of the world's luck comes from one seed, so the same seed and touches give the same story.
import math { tau }
import random
import shading { Vec2, direction, sqrt }

pub type Dice { rng: random.Rng }

pub fn Dice.new(seed: Int) -> Dice { Dice { rng: random.new(seed) } }

pub fn Dice.between(edit self, low: F32, high: F32) -> F32 {
  low + (high - low) * F32(@rng.float())
}

// A whole number from `low` to `high`, including both.
pub fn Dice.roll(edit self, low: Int, high: Int) -> Int { @rng.between(low, high) }

pub fn Dice.chance(edit self, probability: F32) -> Bool { @between(0, 1) < probability }

// Any point of a disk around the origin, each as likely as the next.
pub fn Dice.within(edit self, radius: F32) -> Vec2 {
  direction(@between(0, tau)) * (radius * sqrt(@between(0, 1)))
}
