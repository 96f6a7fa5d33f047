// What a step tells anyone who's watching a pack. Nothing on the plain depends on it.
import ../rules/council { Rally, Rank }
import ../rules/larder { Shares }
import ./pack { Pack }

// A rally as it stood when it closed. `rank` is its proposer's.
pub data Verdict { rally: Rally, rank: Rank, is_carried: Bool }

// A hunt's `meal` is none if it made no kill.
pub type Event = closed(Verdict) | came_home(meal: Shares?)

// The event tells of each rally that closed and each hunt that ended between these two moments.
pub spec fn is_told(event: Event?, before: Pack, after: Pack) -> Bool {
  (event is some(:closed(_))) == has_closed(before, after)
    and (if event is some(:closed(verdict)) { is_true_of(verdict, before, after) })
    and (if before.council.stage is :away(_, _) {
      if event is some(:came_home(meal)) {
        after.council.stage is :resting and is_meal_of(meal, before, after)
      } else {
        after.council.stage == before.council.stage
      }
    })
}

pub spec fn has_closed(before: Pack, after: Pack) -> Bool {
  before.council.stage is :rallying(_) and after.council.stage is not :rallying(_)
}

// Dogs may still vote in the step that closes a rally.
pub spec fn is_true_of(verdict: Verdict, before: Pack, after: Pack) -> Bool {
  before.council.stage is :rallying(open)
    and is_later(verdict.rally, open)
    and verdict.rank == before.council.members[open.proposer].rank
    and verdict.rank is not :pup
    and verdict.is_carried == (after.council.stage is :away(_, _))
    and verdict.is_carried == (verdict.rally.voters.size >= verdict.rally.threshold)
    and if after.council.stage is :away(sent_by, _) { verdict.rally == sent_by }
}

// It's the same rally, perhaps with more votes.
pub spec fn is_later(now: Rally, was: Rally) -> Bool {
  now.proposer == was.proposer
    and now.threshold == was.threshold
    and now.voters.size >= was.voters.size
    and every at, voter in was.voters { now.voters[at] == voter }
}

pub spec fn is_meal_of(meal: Shares?, before: Pack, after: Pack) -> Bool {
  before.hunt is some(hunt)
    and (meal is not none) == hunt.has_killed
    and if meal is some(shares) {
      shares == after.larder.shares(after.council.members, after.carriers) and shares.carried == 0
    }
}
