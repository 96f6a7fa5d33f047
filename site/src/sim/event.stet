// What a step tells anyone who's watching a pack. Nothing on the plain depends on it.
import ../rules/council { Rally, Rank }
import ../rules/larder { Shares }

// A rally as it stood when it closed. `rank` is its proposer's.
pub data Verdict { rally: Rally, rank: Rank, is_carried: Bool }

// A hunt's `meal` is none if it made no kill.
pub type Event = closed(Verdict) | came_home(meal: Shares?)
