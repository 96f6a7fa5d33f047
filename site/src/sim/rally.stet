// The excited gathering before a hunt. The dogs choose when to sneeze, and the council decides what
// their sneezes come to.
import math { tau }
import shading { Vec2, direction, saturate, vec2 }
import ../rules/council { DogId, Rally, Ruling }
import ./dice { Dice }
import ./marks { Marks, Ring, Sneeze }
import ./mood { willing }
import ./pack { Pack }
import ./rest
import ./timing { thought_seconds }

// The more a dog wants to hunt, the sooner it asks.
pub fn consider_proposing(edit pack: Pack, id: DogId, edit marks: Marks, edit dice: Dice) {
  urge = pack.dogs[id].mood.eagerness() - willing
  if pack.timing.lull() is not none or urge < 0 { return }
  if dice.chance((0.07 + urge * 0.15) * thought_seconds) {
    _ = propose(edit pack, id, edit marks, edit dice)
  }
}

// A proposer's own sneeze is the first vote. Returns false if the council won't hear it.
pub fn propose(edit pack: Pack, id: DogId, edit marks: Marks, edit dice: Dice) -> Bool {
  if not pack.propose(id) { return false }
  pack.meeting_place = pack.den.at + vec2(0, 1.2) + dice.within(2.2)
  pack.timing.open_rally()
  _ = sneeze(edit pack, id, edit marks)
  true
}

pub fn has_just_begun(pack: Pack) -> Bool {
  pack.council.stage is :rallying(_) and pack.timing.has_most_of_rally_left()
}

pub fn sneeze(edit pack: Pack, id: DogId, edit marks: Marks) -> Ruling {
  ruling = pack.sneeze(id)
  edit dog = pack.dogs[id]
  dog.since_sneeze = 0
  marks.sneezes.push(Sneeze {
    at: dog.nose(),
    height: dog.nose_height(),
    facing: dog.body.facing,
    is_vote: ruling is :counted,
  })

  if ruling is :counted
      and pack.council.stage is :rallying(rally)
      and rally.voters.size == rally.threshold {
    pack.timing.begin_cheer()
  }

  ruling
}

// The chances here are for each second.
pub fn think(edit pack: Pack, id: DogId, edit marks: Marks, edit dice: Dice) {
  :rallying(rally) = pack.council.stage else return
  has_voted = rally.voters.has(id)
  pack.dogs[id].mood.excitement = saturate(F32(rally.voters.size) / F32(rally.threshold))

  mood = pack.dogs[id].mood
  if pack.is_asleep(id) {
    waking = 0.05 + saturate(mood.eagerness()) * 0.2 + mood.excitement.powi(4)
    if dice.chance(waking * thought_seconds) { pack.wake(id) }
  } else if mood.is_willing() and not pack.is_pup(id) and pack.dogs[id].stance > 0.9 {
    // A dog that has already voted is sometimes too excited to stop.
    sneezing: F32 = if has_voted { 0.04 } else { 0.33 }
    if dice.chance(sneezing * thought_seconds) { _ = sneeze(edit pack, id, edit marks) }
  }
}

// Supporters trot around the proposer, and the others lie with their backs to it.
pub fn move(edit pack: Pack, id: DogId, time: F32, seconds: F32) {
  :rallying(rally) = pack.council.stage else return
  is_supporter = rally.voters.has(id)
    or (pack.council.members[id].can_vote() and pack.dogs[id].mood.is_willing())
  if id == rally.proposer {
    pack.dogs[id].run_to(pack.meeting_place, 4, seconds)
  } else if is_supporter {
    turn = F32(id) * tau * 0.382 + time * 0.7
    reach = radius(rally) * (if id % 3 == 0 { 0.65 } else { 0.9 })
    pack.dogs[id].run_to(pack.meeting_place + direction(turn) * reach, 4, seconds)
  } else {
    rest.move(edit pack, id, seconds)
    edit dog = pack.dogs[id]
    if dog.is_in_bed() and dog.alertness > 0.5 {
      dog.body.turn_to(dog.bed * 2 - pack.meeting_place, seconds)
    }
  }
}

fn radius(rally: Rally) -> F32 { 2.7 + F32(rally.threshold) * 0.2 }

pub fn ring(pack: Pack, rally: Rally) -> Ring {
  Ring {
    at: pack.meeting_place,
    radius: radius(rally),
    rank: pack.council.members[rally.proposer].rank,
    votes: F32(rally.voters.size),
    threshold: F32(rally.threshold),
  }
}

// Returns whether the pack leaves.
pub fn close(edit pack: Pack, edit marks: Marks) -> Bool {
  :rallying(rally) = copy pack.council.stage else return false
  for edit dog in pack.dogs { dog.mood.excitement = 0 }
  is_carried = pack.close_rally(choose_babysitter(pack, rally))
  pack.timing.begin_lull(if is_carried { :after_leaving } else { :after_failing })
  if not is_carried { marks.rings.push(ring(pack, rally)) }
  is_carried
}

// The job goes to whichever grown dog least wants to hunt, and to a voter only if the rest are all
// soothed or voted too. It only falls to the proposer in a rally that has no other vote, and fails.
fn choose_babysitter(pack: Pack, rally: Rally) -> DogId {
  candidates = pack.ids().filter(id => not pack.is_pup(id) and not pack.is_soothed(id))
  candidates.min_by(
    id => (id == rally.proposer, rally.voters.has(id), pack.dogs[id].mood.eagerness())
  ) else panic("the proposer has voted, so it can't have been soothed")
}
