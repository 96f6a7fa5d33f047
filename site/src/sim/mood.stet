// What a dog weighs when it decides whether it wants to hunt.

// Each is from 0.0 to 1.0. `temptation` comes from seeing prey, and `excitement` is caught from a
// rally as its votes mount up. `zeal` is the dog's own character, and never changes.
pub data Mood {
  hunger: F32 = 0,
  heat: F32 = 0,
  fatigue: F32 = 0,
  temptation: F32 = 0,
  excitement: F32 = 0,
  zeal: F32 = 0.5,
}

// A dog that's at least this eager will support a rally.
pub const willing: F32 = 0.45

pub fn Mood.eagerness(self) -> F32 {
  @hunger
    + @temptation * 0.7
    + @excitement * 0.1
    + (@zeal - 0.5) * 0.6
    - @heat * 0.9
    - @fatigue * 0.6
}

pub fn Mood.is_willing(self) -> Bool { @eagerness() >= willing }
