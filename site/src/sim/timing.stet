// A pack's timing: how long its rally stays open, how long it then waits before another, and how
// often its dogs think. All of it is in the plain's seconds.
import ./dice { Dice }

// A rally has this long to find its votes.
const rally_seconds: F32 = 10

// It goes on for this long after the deciding vote, so that the viewer can see that land.
const cheer_seconds: F32 = 1.6

// While it's short of votes, it waits this long for the viewer to tickle another nose.
const grace_seconds: F32 = 4

// No dog proposes by itself for this long after a rally or a hunt.
const lull_seconds: F32 = 6

// Dogs move at every step, but only make up their minds this often.
pub const thought_seconds: F32 = 0.25

pub type Lull = after_failing | after_leaving | after_hunting

// Each clock runs down past zero. `rally_left` only matters while the council has a rally open.
pub type Timing {
  pub readonly rally_left: F32 = 0,
  lull_left: F32 = 0,
  latest_lull: Lull? = none,
  until_thought: F32,
}

// The packs don't all think in the same step.
pub fn Timing.new(edit dice: Dice) -> Timing {
  Timing { until_thought: dice.between(0, thought_seconds) }
}

// Runs the clocks down, and returns whether it's time for the dogs to think again.
pub fn Timing.tick(edit self, seconds: F32) -> Bool {
  @rally_left -= seconds
  @lull_left -= seconds
  @until_thought -= seconds
  if @until_thought > 0 { return false }
  @until_thought += thought_seconds
  true
}

// ## A rally

// A tickle can open one during a lull, which ends that.
pub fn Timing.open_rally(edit self) { (@rally_left, @lull_left) = (rally_seconds, 0) }

pub fn Timing.begin_cheer(edit self) { @rally_left = cheer_seconds }

// `max` would keep a NaN. No step brings one, but the prover can't tell, and this way `tickle` can
// claim its four seconds with no exception.
pub fn Timing.give_grace(edit self) {
  @rally_left = if @rally_left > grace_seconds { @rally_left } else { grace_seconds }
}

pub fn Timing.has_most_of_rally_left(self) -> Bool { @rally_left > rally_seconds * 0.7 }

// ## A lull

pub fn Timing.begin_lull(edit self, lull: Lull) {
  (@latest_lull, @lull_left) = (lull, lull_seconds)
}

// The lull that's going on now, if there is one.
pub fn Timing.lull(self) -> Lull? {
  if @lull_left > 0 { @latest_lull } else { none }
}
