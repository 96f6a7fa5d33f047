// A pack's food, counted in whole mouthfuls. Hunters carry meat home for the dogs that stayed
// behind.
import ./council { DogId, Member }

// A dog with this much in its belly isn't hungry. Only a hunter ever eats more.
pub const full = 10

// No belly holds more than this. Larder's claim has the number too, so that a slip here is refused.
pub const capacity = 30

// `load` is what a hunter is carrying for the pack, and `served` is what a dog has been given out
// of the latest haul.
pub data Portion { belly: Size, load: Size = 0, served: Size = 0 }

// `haul` is what the hunters took from their latest kill, and `left` is what they had no room for.
// `supplied` and `burned` count from the beginning, and what the dogs began with is in `supplied`.
pub type Larder {
  pub readonly portions: List<Portion>,
  pub readonly haul: Size = 0,
  pub readonly left: Size = 0,
  pub readonly supplied: Size,
  pub readonly burned: Size = 0,
}
  claim every portion in @portions { portion.belly <= 30 }
  // What has been served comes exactly out of the haul, and the hunters still have the rest.
  claim @haul == @portions.sum(portion => portion.served) + @portions.sum(portion => portion.load)
  // No food is ever created or lost.
  claim @supplied
    == @portions.sum(portion => portion.belly) + @portions.sum(portion => portion.load) + @burned
  // Food only comes in as a load, only reaches a belly by being served, and only goes by digestion.
  claim every method except [load] {
    @supplied == old @supplied and @haul == old @haul and @left == old @left
  }
  claim every method except [serve] { feeds_nobody(@portions, old @portions) }
  claim every method except [digest] {
    @burned == old @burned
      and every dog, portion in old @portions { @portions[dog].belly >= portion.belly }
  }

pub spec fn feeds_nobody(after: [Portion], before: [Portion]) -> Bool {
  after.size == before.size and every dog, portion in after {
    portion.belly <= before[dog].belly and portion.served <= before[dog].served
  }
}

pub fn Larder.new(bellies: [Size]) -> Larder {
  require every belly in bellies { belly <= capacity }
  claim result.portions.size == bellies.size
  claim every dog, portion in result.portions { portion == Portion { belly: bellies[dog] } }

  Larder { portions: bellies.map(belly => Portion { belly }), supplied: bellies.sum() }
}

pub fn Larder.carried(self) -> Size {
  claim (result == 0) == every portion in @portions { portion.load == 0 }

  @portions.sum(portion => portion.load)
}

// What each hunter lacks of a bellyful, and each dog at home lacks of not being hungry.
pub fn Larder.room(self, hunters: [DogId]) -> Size {
  claim result == room_in(@portions, hunters)

  var room = 0
  for dog, portion in @portions {
    room += max((if hunters.has(dog) { capacity } else { full }) - portion.belly, 0)
  }

  room
}

pub spec fn room_in(portions: [Portion], hunters: [DogId]) -> Int {
  range_list(0, portions.size).sum(dog => lack(portions[dog], hunters.has(dog)))
}

pub spec fn lack(portion: Portion, is_hunter: Bool) -> Int {
  if is_hunter { capacity - portion.belly } else { max(full - portion.belly, 0) }
}

// Starts a new haul with as much of the meat as the pack has room for, and deals it out among the
// hunters to carry. This is the only way in for food. Anything that's still carried from the last
// haul becomes part of this one.
pub fn Larder.load(edit self, meat: Size, hunters: [DogId]) {
  require not hunters.is_empty() and every hunter in hunters { hunter < @portions.size }
  require @carried() <= @room(hunters)
  claim @haul == min(old @carried() + meat, room_in(old @portions, hunters))
  claim @haul + @left == old @carried() + meat and @supplied == old @supplied + meat - @left
  claim @portions.size == old @portions.size
  claim every dog, portion in @portions {
    portion.belly == (old @portions)[dog].belly
      and portion.served == 0
      and (hunters.has(dog) or portion.load == (old @portions)[dog].load)
  }

  carried = @carried()
  taken = min(meat, @room(hunters) - carried)
  @haul = carried + taken
  @left = meat - taken
  @supplied += taken
  @portions = @portions.map(portion => Portion { ..portion, served: 0 })
  for mouthful in 0..taken { @portions[hunters[mouthful % hunters.size]].load += 1 }
}

// Moves one mouthful from a hunter's load to a dog's belly, and returns that dog. It's none if the
// hunter has nothing left, or if nobody has room.
pub fn Larder.serve(edit self, hunter: DogId, members: [Member]) -> DogId? {
  require hunter < members.size == @portions.size
  spec before = old @portions
  claim (result is not none)
    == (before[hunter].load > 0 and any dog, member in members { has_room(member, before[dog]) })
  claim if result is some(fed) { has_room(members[fed], before[fed]) }
  claim @haul == old @haul and @supplied == old @supplied and @portions.size == before.size
  claim every dog, portion in @portions {
    gained = if result == some(dog) { 1 } else { 0 }
    given = if result is not none and dog == hunter { 1 } else { 0 }
    portion.belly == before[dog].belly + gained
      and portion.served == before[dog].served + gained
      and portion.load == before[dog].load - given
  }

  // No grown dog is served while a pup is hungry, and no hunter while a dog at home is.
  claim if result is some(fed) {
    every dog, member in members {
      if before[dog].belly < full {
        (member.rank is not :pup or members[fed].rank is :pup)
          and (member.state is :hunting
            or members[fed].state is not :hunting
            or members[fed].rank is :pup)
      }
    }
  }

  // A hunter only gives to another once it can't hold any more itself.
  claim if result is some(fed) and fed != hunter and members[fed].rank is not :pup {
    members[fed].state is not :hunting or not has_room(members[hunter], before[hunter])
  }

  if @portions[hunter].load == 0 { return none }
  can_eat = members[hunter].state is :hunting and @portions[hunter].belly < capacity
  fed = @hungriest(members, full, member => member.rank is :pup)
    else @hungriest(members, full, member => member.state is not :hunting)
    else (if can_eat { some(hunter) } else { none })
    else @hungriest(members, capacity, member => member.state is :hunting)
    else return none
  @portions[hunter].load -= 1
  @portions[fed].belly += 1
  @portions[fed].served += 1
  fed
}

spec fn has_room(member: Member, portion: Portion) -> Bool {
  lack(portion, member.state is :hunting) > 0
}

// It's none if all of the dogs in question hold at least `enough`.
fn Larder.hungriest(
  self,
  members: [Member],
  enough: Size,
  is_in_question: pure fn(Member) -> Bool,
) -> DogId? {
  require members.size == @portions.size
  claim if result is some(dog) {
    dog < members.size and is_in_question(members[dog]) and @portions[dog].belly < enough
  }

  claim if result is none {
    every dog, member in members { not is_in_question(member) or @portions[dog].belly >= enough }
  }

  var found: DogId? = none, least = enough
  for dog, member in members {
    invariant if found is none {
      least == enough and every seen in 0..dog {
        not is_in_question(members[seen]) or @portions[seen].belly >= enough
      }
    }

    if is_in_question(member) and @portions[dog].belly < least {
      found = dog
      least = @portions[dog].belly
    }
  }

  found
}

// Where the latest haul has gone. `left` stayed at the kill, and is no part of it.
pub data Shares {
  haul: Size,
  pups: Size,
  babysitters: Size,
  hunters: Size,
  carried: Size,
  left: Size,
}

spec fn served_to(portions: [Portion], is_included: fn(Int) -> Bool) -> Int {
  range_list(0, portions.size).sum(dog => if is_included(dog) { portions[dog].served } else { 0 })
}

pub fn Larder.shares(self, members: [Member], hunters: [DogId]) -> Shares {
  require members.size == @portions.size
  claim result.haul == @haul == result.pups + result.babysitters + result.hunters + result.carried
  claim result.pups == served_to(@portions, dog => members[dog].rank is :pup)
  claim result.babysitters
    == served_to(@portions, dog => members[dog].rank is not :pup and not hunters.has(dog))
  claim result.hunters
    == served_to(@portions, dog => members[dog].rank is not :pup and hunters.has(dog))
  claim result.carried == @portions.sum(portion => portion.load) and result.left == @left

  var shares = Shares {
    haul: @haul,
    pups: 0,
    babysitters: 0,
    hunters: 0,
    carried: @carried(),
    left: @left,
  }

  for dog, portion in @portions {
    invariant shares.pups + shares.babysitters + shares.hunters
      == @portions[..dog].sum(each => each.served)

    if members[dog].rank is :pup {
      shares.pups += portion.served
    } else if hunters.has(dog) {
      shares.hunters += portion.served
    } else {
      shares.babysitters += portion.served
    }
  }

  shares
}

// Uses up a mouthful, if the dog has one. This is the only way out for food.
pub fn Larder.digest(edit self, dog: DogId) {
  require dog < @portions.size
  claim @portions[dog].belly == max((old @portions)[dog].belly - 1, 0)
  claim @haul == old @haul and @supplied == old @supplied and @carried() == old @carried()
  claim every other, portion in old @portions {
    @portions[other]
      == if other == dog { Portion { ..portion, belly: @portions[dog].belly } } else { portion }
  }

  if @portions[dog].belly == 0 { return }
  @portions[dog].belly -= 1
  @burned += 1
}
