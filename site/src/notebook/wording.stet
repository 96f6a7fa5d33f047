// How the notebook words its figures and its entries.
import ../rules/council { DogId }
import ../sim/world { DogAddress }
import ../words
import ./diary { Entry }
import ./score { Score }

pub fn cell(score: Score) -> Text {
  percent = score.percent() else return "none yet"
  "{score.carried} of {score.closed}, {percent}%"
}

pub fn total(score: Score) -> Text {
  if score.closed == 0 { return "No rallies yet" }
  "{score.carried} of {score.closed} {if score.closed == 1 { "rally" } else { "rallies" }} carried"
}

// An entry's first line is these two, with the proposer's rank between them.
pub fn before_rank(entry: Entry, pack: Size) -> Text {
  proposer = name(pack, entry.verdict.rally.proposer)
  "Day {entry.occasion.day}, {entry.occasion.period.name}: {proposer} the "
}

pub fn after_rank(entry: Entry) -> Text {
  rally = entry.verdict.rally
  outcome = if entry.verdict.is_carried { "carried" } else { "failed" }
  nudge = if entry.occasion.is_nudged { ", nudged" } else { "" }
  ", {outcome} with {rally.voters.size.with_noun("vote")} ({rally.threshold} needed){nudge}"
}

pub fn voters(entry: Entry, pack: Size) -> Text {
  entry.verdict.rally.voters.map(dog => name(pack, dog)).join(", ")
}

pub fn hunt(entry: Entry) -> Text? {
  match entry.sequel {
    :stayed => none
    :still_out => "Still out"
    :came_home(none) => "Came back with nothing"
    :came_home(some(meal)) => words.meal(meal).map(phrase => phrase.text).join("")
  }
}

fn name(pack: Size, dog: DogId) -> Text { words.dog_name(DogAddress { pack, dog }) }
