// What a dog weighs when it decides whether it wants to hunt.

// Each is from 0.0 to 1.0. `temptation` comes from seeing prey, and `excitement` is caught from a
// rally as its votes mount up. `zeal` is the dog's own character, and never changes.
pub data Mood {
  hunger: F32 = 0,
  heat: F32 = 0,
  fatigue: F32 = 0,
  temptation: F32 = 0,
  excitement: F32 = 0,
  zeal: F32 = 0.5,
}

// A dog that's at least this eager will support a rally.
pub const willing: F32 = 0.45

pub fn Mood.eagerness(self) -> F32 {
  @hunger
    + @temptation * 0.7
    + @excitement * 0.1
    + (@zeal - 0.5) * 0.6
    - @heat * 0.9
    - @fatigue * 0.6
}

pub type Objection = too_hot | too_tired | not_hungry

// The main reason why a dog would withhold its vote, or none if it wouldn't.
pub fn Mood.objection(self) -> Objection? {
  if @eagerness() >= willing { return none }
  fullness = 1 - @hunger
  if @heat > max(@fatigue, fullness) { return :too_hot }
  if @fatigue > fullness { :too_tired } else { :not_hungry }
}
