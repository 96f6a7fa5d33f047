// How a pack decides to leave. A Pack only changes its Council through these methods, so its rules
// hold whatever the dogs or the viewer get up to.

// `threshold` is how many votes a rally needs when a dog of this rank proposes it. Pups have none,
// since they neither propose nor vote.
pub table Rank | threshold: Int? {
  alpha        | 3
  elder        | 4
  adult        | 6
  yearling     | 8
  pup          | none
}

// The ranks are listed from the top, and a more senior dog always needs fewer votes.
claim every senior: Rank {
  every junior: Rank {
    if Int(senior) < Int(junior) and junior.threshold is some(more) {
      senior.threshold is some(fewer) and 1 < fewer < more
    }
  }
}

// A dog's position in its pack's lists.
pub type DogId = Size

pub type State = asleep | awake | hunting
pub data Member { rank: Rank, state: State = :asleep }

pub fn Member.can_vote(self) -> Bool {
  claim result == (@state is :awake and @rank is not :pup)

  @state is :awake and @rank.threshold is not none
}

// A rally's count is the size of `voters`.
pub data Rally { proposer: DogId, threshold: Int, voters: List<DogId> = [] }

// While the pack is away, it keeps the rally that sent it.
pub type Stage = resting | rallying(Rally) | away(Rally, babysitter: DogId)

// Whether a sneeze was a vote, and if it wasn't, why not.
pub type Ruling = counted | asleep | too_young | no_rally | already_counted

// Whether a dog that was soothed is now asleep, and if it isn't, what's keeping it up.
pub type Soothing = settled | slept_on | hunting | voted | only_babysitter

pub fn Soothing.is_asleep(self) -> Bool { self is :settled | :slept_on }

pub type Council { pub readonly members: List<Member>, pub readonly stage: Stage = :resting }
  // No dog hunts unless its pack is away, and a pup never does.
  claim @stage is :away(_, _) or every member in @members { member.state is not :hunting }
  claim every member in @members { member.rank is not :pup or member.state is not :hunting }
  // Everyone who is counted in an open rally is awake and old enough.
  claim if @stage is :rallying(rally) {
    is_in_order(rally, @members) and every voter in rally.voters { @members[voter].can_vote() }
  }
  // A pack is only away on a rally that reached its threshold, and never leaves its pups alone.
  claim if @stage is :away(rally, babysitter) {
    is_in_order(rally, @members)
      and rally.voters.size >= rally.threshold
      and babysitter < @members.size
      and @members[babysitter].can_vote()
  }
  // No dog joins, leaves or changes its rank, so its threshold is always the same.
  claim every method { has_same_ranks(@members, old @members) }
  // Hunters only set out and come home together.
  claim every method except [close, come_home] { has_same_hunters(@members, old @members) }
  // Nothing else can call off a rally, forget its votes or end a hunt.
  claim every method except [propose, sneeze, close, come_home, soothe] { @stage == old @stage }
  // A pack only leaves when a rally closes, and a count only goes up by a sneeze.
  claim every method except [close, soothe] { @stage is not :away(_, _) or @stage == old @stage }
  claim every method except [sneeze] {
    if @stage is :rallying(rally) { rally.voters.is_empty() or @stage == old @stage }
  }

pub spec fn has_same_ranks(after: [Member], before: [Member]) -> Bool {
  after.size == before.size and every dog, member in after { member.rank == before[dog].rank }
}

pub spec fn has_same_hunters(after: [Member], before: [Member]) -> Bool {
  after.size == before.size and every dog, member in after {
    (member.state is :hunting) == (before[dog].state is :hunting)
  }
}

// Nothing differs but who is babysitting.
pub spec fn has_same_business(after: Stage, before: Stage) -> Bool {
  after == before or (before is :away(was, _) and after is :away(now, _) and now == was)
}

// The threshold is the one for the proposer's rank, and each voter is a different dog of the pack.
spec fn is_in_order(rally: Rally, members: [Member]) -> Bool {
  rally.proposer < members.size
    and members[rally.proposer].rank.threshold == some(rally.threshold)
    and (every voter in rally.voters { voter < members.size })
    and every later in 0..rally.voters.size {
      every earlier in 0..later { rally.voters[earlier] != rally.voters[later] }
    }
}

pub fn Council.new(ranks: [Rank]) -> Council {
  claim result.stage is :resting and result.members.size == ranks.size
  claim every dog, member in result.members {
    member.rank == ranks[dog] and member.state is :asleep
  }

  Council { members: ranks.map(rank => Member { rank }) }
}

pub fn Council.wake(edit self, dog: DogId) {
  require dog < @members.size
  claim @stage == old @stage
  claim every other, member in old @members {
    @members[other].state
      == if other == dog and member.state is :asleep { :awake } else { member.state }
  }

  if @members[dog].state is :asleep { @members[dog].state = :awake }
}

// A dog can't nod off while it's hunting or babysitting, or once it has voted in an open rally.
pub fn Council.doze(edit self, dog: DogId) {
  require dog < @members.size
  spec has_a_job = (old @members)[dog].state is :hunting
    or (old @stage is :away(_, sitter) and sitter == dog)
    or (old @stage is :rallying(open) and open.voters.has(dog))
  claim @stage == old @stage
  claim every other, member in old @members {
    @members[other].state == if other == dog and not has_a_job { :asleep } else { member.state }
  }

  is_needed = match @stage {
    :resting => false
    :rallying(rally) => rally.voters.has(dog)
    :away(_, babysitter) => dog == babysitter or @members[dog].state is :hunting
  }

  if not is_needed { @members[dog].state = :asleep }
}

// Sends a dog to sleep if the pack can spare it. A babysitter hands its job to another grown dog
// that's awake at home, if there is one.
pub fn Council.soothe(edit self, dog: DogId) -> Soothing {
  require dog < @members.size
  spec before = old self
  claim result == before.answer_to_soothing(dog)
  claim has_same_business(@stage, before.stage)
  claim if result is :settled {
    every other, member in before.members {
      @members[other].state == if other == dog { :asleep } else { member.state }
    }
  } else {
    identical(self, before)
  }

  if @members[dog].state is :asleep { return :slept_on }
  if @members[dog].state is :hunting { return :hunting }
  if @stage is :rallying(rally) and rally.voters.has(dog) { return :voted }
  if @stage is :away(rally, babysitter) and babysitter == dog {
    @stage = :away(rally, @stand_in_for(dog) else return :only_babysitter)
  }

  @members[dog].state = :asleep
  :settled
}

pub spec fn Council.answer_to_soothing(self, dog: DogId) -> Soothing {
  is_last_up = every other, member in @members { member.can_vote() == (other == dog) }
  match @members[dog].state {
    :asleep => :slept_on
    :hunting => :hunting
    :awake if @stage is :rallying(rally) and rally.voters.has(dog) => :voted
    :awake if @stage is :away(_, _) and is_last_up => :only_babysitter
    :awake => :settled
  }
}

fn Council.stand_in_for(self, babysitter: DogId) -> DogId? {
  for dog, member in @members {
    if dog != babysitter and member.can_vote() { return dog }
  }

  none
}

// Opens a rally with no votes yet. Returns false if this dog can't, or the pack is already busy.
pub fn Council.propose(edit self, dog: DogId) -> Bool {
  require dog < @members.size
  claim result == (old @stage is :resting and @members[dog].can_vote())
  claim if result {
    @stage is :rallying(rally) and rally.proposer == dog and rally.voters.is_empty()
  }

  claim @members == old @members and (result or @stage == old @stage)

  if @stage is not :resting or not @members[dog].can_vote() { return false }
  threshold = @members[dog].rank.threshold else return false
  @stage = :rallying(Rally { proposer: dog, threshold })
  true
}

// Any dog may sneeze at any time, and this decides whether that's a vote.
pub fn Council.sneeze(edit self, dog: DogId) -> Ruling {
  require dog < @members.size
  claim (result is :counted)
    == (@members[dog].can_vote() and old @stage is :rallying(rally) and not rally.voters.has(dog))
  claim if result is :counted and old @stage is :rallying(before) {
    @stage is :rallying(after)
      and after.proposer == before.proposer
      and after.voters == before.voters + [dog]
  }

  claim @members == old @members and (result is :counted or @stage == old @stage)
  claim if @members[dog].state is :asleep { identical(self, old self) }

  if @members[dog].state is :asleep { return :asleep }
  if @members[dog].rank is :pup { return :too_young }
  :rallying(rally) = @stage else return :no_rally
  if rally.voters.has(dog) { return :already_counted }
  @stage = :rallying(Rally { ..rally, voters: rally.voters + [dog] })
  :counted
}

// Ends a rally. If it reached its threshold, every grown dog that's awake goes hunting, apart from
// the babysitter, and this returns true. Otherwise the votes are forgotten and the pack stays.
pub fn Council.close(edit self, babysitter: DogId) -> Bool {
  require babysitter < @members.size and @members[babysitter].rank is not :pup
  claim result == (old @stage is :rallying(rally) and rally.voters.size >= rally.threshold)
  claim if old @stage is :rallying(rally) {
    @stage == (if result { Stage.away(rally, babysitter) } else { Stage.resting })
  } else {
    @stage == old @stage
  }

  // However many dogs are asleep, a pack that leaves has somebody to hunt.
  claim if result {
    any member in @members { member.state is :hunting }
  }

  claim result or @members == old @members
  claim if result {
    every dog, member in old @members {
      @members[dog].state
        == if dog == babysitter {
          :awake
        } else if member.can_vote() {
          :hunting
        } else {
          member.state
        }
    }
  }

  :rallying(rally) = @stage else return false
  if rally.voters.size < rally.threshold {
    @stage = :resting
    return false
  }

  @members = @members.map(member => if member.can_vote() {
    Member { ..member, state: :hunting }
  } else {
    member
  })

  @members[babysitter].state = :awake
  @stage = :away(rally, babysitter)
  true
}

pub fn Council.come_home(edit self) {
  claim if old @stage is :away(_, _) { @stage is :resting } else { identical(self, old self) }
  claim every dog, member in old @members {
    @members[dog].state == if member.state is :hunting { :awake } else { member.state }
  }

  if @stage is not :away(_, _) { return }
  @members = @members.map(member => if member.state is :hunting {
    Member { ..member, state: :awake }
  } else {
    member
  })

  @stage = :resting
}
