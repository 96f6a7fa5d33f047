// What the notebook keeps about one pack.
import ../rules/larder { Shares }
import ../sim/event { Verdict }
import ../sim/sky { Period }
import ./score { Score }

pub const latest_kept = 8

// What came of a rally. A finished hunt has no `meal` if it made no kill.
pub type Sequel = stayed | still_out | came_home(meal: Shares?)

// When a rally closed at its den, and whether the viewer had a hand in it.
pub data Occasion { day: Int, period: Period, is_nudged: Bool }

pub data Entry { verdict: Verdict, occasion: Occasion, sequel: Sequel }

// `entries` are the latest rallies, newest first, and `total` counts the earlier ones too.
pub type Diary { pub readonly total: Score = Score {}, pub readonly entries: List<Entry> = [] }
  claim @entries.size == min(@total.closed, 8) and @total.carried <= @total.closed
  // Just the rallies that carried have a hunt.
  claim every entry in @entries { entry.verdict.is_carried == (entry.sequel is not :stayed) }
  // A finished entry never changes. It only moves down as newer ones come, and at last drops off.
  claim every method {
    added = @total.closed - old @total.closed
    0 <= added and every at, entry in old @entries {
      entry.sequel is :still_out or at + added >= 8 or @entries[at + added] == entry
    }
  }

pub fn Diary.new() -> Diary { Diary {} }

pub fn Diary.add(edit self, verdict: Verdict, occasion: Occasion) {
  claim has_added(self, old self, verdict) and @entries[0].occasion == occasion

  sequel: Sequel = if verdict.is_carried { :still_out } else { :stayed }
  @total.add(verdict.is_carried)
  @entries.insert(0, Entry { verdict, occasion, sequel })
  @entries.truncate(latest_kept)
}

// No rally opens while a pack is away, so its hunt is the newest entry's. One that was already out
// when the viewer arrived has none.
pub fn Diary.end_hunt(edit self, meal: Shares?) {
  claim has_ended_hunt(self, old self, meal)

  if @entries.first()?.sequel == :still_out { @entries[0].sequel = :came_home(meal) }
}

pub spec fn has_added(after: Diary, before: Diary, verdict: Verdict) -> Bool {
  after.total.closed == before.total.closed + 1
    and after.total.carried == before.total.carried + (if verdict.is_carried { 1 } else { 0 })
    and after.entries[0].verdict == verdict
    and (after.entries[0].sequel is :still_out) == verdict.is_carried
    and every at in 1..after.entries.size { after.entries[at] == before.entries[at - 1] }
}

pub spec fn has_ended_hunt(after: Diary, before: Diary, meal: Shares?) -> Bool {
  after.total == before.total and every at, entry in before.entries {
    after.entries[at]
      == if at == 0 and entry.sequel is :still_out {
        Entry { ..entry, sequel: :came_home(meal) }
      } else {
        entry
      }
  }
}
