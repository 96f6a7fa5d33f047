// A family of dogs that share a den. Other modules can read its council and its larder, but can
// only change them through the methods here.
import shading { Vec2 }
import ../rules/council {
  Council, DogId, Member, Rank, Ruling, Soothing, Stage, has_same_business, has_same_hunters,
  has_same_ranks,
}
import ../rules/larder { Larder, feeds_nobody, lack, room_in }
import ./carcass { Carcass }
import ./den { Den }
import ./dice { Dice }
import ./dog { Dog }
import ./sky { Sky }
import ./hunt { Hunt }
import ./timing { Timing, thought_seconds }
import ./weather { Weather }

const seconds_per_mouthful: F32 = 12
const soothing_seconds = 20.0

// A hunter is home once it's within this many meters of the middle of the den.
const home_reach: F32 = 9

// The dogs are in the same order in `dogs`, `council`, `larder` and `soothed_for`, which has the
// seconds that each must still sleep. `carriers` are the hunters who brought the latest haul. It's
// unique so that no code can put back a copy from before a meal or a vote.
pub unique type Pack {
  pub readonly den: Den,
  pub dogs: List<Dog>,
  pub readonly council: Council,
  pub readonly larder: Larder,
  pub readonly soothed_for: List<F64>,
  pub meeting_place: Vec2,
  pub hunt: Hunt? = none,
  pub readonly carriers: List<DogId> = [],
  pub timing: Timing,
}
  claim @council.members.size == @larder.portions.size == @soothed_for.size
  // A soothed dog is asleep, whatever goes on around it, and only these methods alter its time.
  claim every id, left in @soothed_for {
    if left > 0.0 { @council.members[id].state is :asleep }
  }
  claim every method except [soothe, wear_off_soothing, rouse, serve] {
    identical(@soothed_for, old @soothed_for)
  }
  // Only a dog that's hunting carries meat, and until that's all served, `carriers` are the
  // hunters.
  claim every id, portion in @larder.portions {
    portion.load == 0 or @council.members[id].state is :hunting
  }
  claim @larder.portions.all(portion => portion.load == 0)
    or are_the_hunters(@carriers, @council.members)
  // There's room for all that's carried, so a meal can always be finished.
  claim @larder.portions.sum(portion => portion.load) <= room_in(@larder.portions, @carriers)
  // These keep every method, even a later one, from swapping in another council or larder.
  claim every method { has_same_ranks(@council.members, old @council.members) }
  claim every method except [close_rally, come_home] {
    has_same_hunters(@council.members, old @council.members)
  }
  claim every method except [propose, sneeze, close_rally, come_home, soothe] {
    @council.stage == old @council.stage
  }
  claim every method except [sneeze] {
    if @council.stage is :rallying(rally) {
      rally.voters.is_empty() or @council.stage == old @council.stage
    }
  }
  // It only leaves on a rally that was already open, with just the votes that had been cast.
  claim every method except [soothe] {
    if @council.stage is :away(rally, _) {
      old @council.stage == @council.stage or old @council.stage == :rallying(rally)
    }
  }
  claim every method except [load] {
    @larder.supplied == old @larder.supplied
      and @larder.haul == old @larder.haul
      and @larder.left == old @larder.left
      and @carriers == old @carriers
  }
  claim every method except [serve] { feeds_nobody(@larder.portions, old @larder.portions) }

spec fn are_the_hunters(ids: [DogId], members: [Member]) -> Bool {
  (every id in ids { id < members.size })
    and every id, member in members { ids.has(id) == (member.state is :hunting) }
}

// Every pack has enough grown dogs to carry a yearling's rally.
fn choose_ranks(edit dice: Dice) -> List<Rank> {
  List.filled(2, Rank.alpha)
    + List.filled(dice.roll(1, 2), Rank.elder)
    + List.filled(dice.roll(3, 4), Rank.adult)
    + List.filled(3, Rank.yearling)
    + List.filled(dice.roll(2, 4), Rank.pup)
}

pub fn Pack.new(den: Den, sky: Sky, edit dice: Dice) -> Pack {
  ranks = choose_ranks(edit dice)
  var beds = List<Vec2>()
  for _ in ranks { beds.push(den.choose_bed(sky, beds, edit dice)) }

  last_meal = dice.roll(3, 12)
  Pack {
    den,
    dogs: List.filled_by(ranks.size, id => Dog(ranks[id], beds[id], edit dice)),
    council: Council(ranks),
    larder: Larder(ranks.map(_ => last_meal + dice.roll(0, 2))),
    soothed_for: List.filled(ranks.size, 0.0),
    meeting_place: den.at,
    timing: Timing(edit dice),
  }
}

pub fn Pack.ids(self) -> List<DogId> { List.filled_by(@council.members.size, id => id) }

pub fn Pack.is_pup(self, id: DogId) -> Bool { @council.members[id].rank is :pup }

pub fn Pack.is_hunting(self, id: DogId) -> Bool { @council.members[id].state is :hunting }

pub fn Pack.is_sharing(self) -> Bool { @hunt is some(outing) and outing.phase is :sharing }

pub fn Pack.is_asleep(self, id: DogId) -> Bool { @council.members[id].state is :asleep }

pub fn Pack.is_soothed(self, id: DogId) -> Bool { @soothed_for[id] > 0.0 }

// ## Sleep

// A soothed dog sleeps on.
pub fn Pack.wake(edit self, id: DogId) {
  claim @is_asleep(id) == old @is_soothed(id)

  if not @is_soothed(id) { @council.wake(id) }
}

// Wakes even a soothed dog, as only a tickle or a mouthful does.
pub fn Pack.rouse(edit self, id: DogId) {
  claim not @is_asleep(id) and only_differ_at(@soothed_for, old @soothed_for, id)

  @soothed_for[id] = 0.0
  @council.wake(id)
}

pub fn Pack.doze(edit self, id: DogId) { @council.doze(id) }

pub fn Pack.soothe(edit self, id: DogId) -> Soothing {
  claim result == (old @council).answer_to_soothing(id)
  claim has_same_business(@council.stage, old @council.stage)
  claim if result is :settled | :slept_on {
    @soothed_for[id] == 20.0 and only_differ_at(@soothed_for, old @soothed_for, id)
  } else {
    identical(self, old self)
  }

  soothing = @council.soothe(id)
  if soothing.is_asleep() { @soothed_for[id] = soothing_seconds }
  soothing
}

pub fn Pack.wear_off_soothing(edit self, seconds: F32) {
  claim @council == old @council
  claim every id, left in old @soothed_for {
    if left > 0.0 {
      identical(@soothed_for[id], max(left - seconds, 0.0))
    } else {
      not @is_soothed(id)
    }
  }

  for edit left in @soothed_for {
    if left > 0.0 { left = max(left - seconds, 0.0) }
  }
}

spec fn only_differ_at(after: [F64], before: [F64], id: DogId) -> Bool {
  every other, left in before { other == id or identical(after[other], left) }
}

// ## Votes

pub fn Pack.propose(edit self, id: DogId) -> Bool {
  spec before = old @council
  claim result == (before.stage is :resting and before.members[id].can_vote())
  claim @council.members == before.members
  claim if result {
    @council.stage is :rallying(rally) and rally.proposer == id and rally.voters.is_empty()
  } else {
    @council.stage == before.stage
  }

  @council.propose(id)
}

pub fn Pack.sneeze(edit self, id: DogId) -> Ruling {
  spec before = old @council
  claim (result is :counted)
    == (before.members[id].can_vote()
      and before.stage is :rallying(rally)
      and not rally.voters.has(id))
  claim if result is :counted and before.stage is :rallying(rally) {
    @council.stage is :rallying(now)
      and now.proposer == rally.proposer
      and now.voters == rally.voters + [id]
  } else {
    @council == before
  }

  @council.sneeze(id)
}

pub fn Pack.close_rally(edit self, babysitter: DogId) -> Bool {
  proved require not @is_soothed(babysitter)
  claim result == (old @council.stage is :rallying(rally) and rally.voters.size >= rally.threshold)
  claim if old @council.stage is :rallying(rally) {
    @council.stage == (if result { Stage.away(rally, babysitter) } else { Stage.resting })
  } else {
    @council == old @council
  }

  @council.close(babysitter)
}

// ## Hunts and food

// The proposer comes first, if it went.
pub fn Pack.hunters(self) -> List<DogId> {
  claim are_the_hunters(result, @council.members)

  :away(rally, _) = @council.stage else return []
  @ids().filter(id => @is_hunting(id)).sorted_by(id => id != rally.proposer)
}

pub fn Pack.are_hunters_home(self) -> Bool {
  claim result == every id, member in @council.members {
    member.state is not :hunting
      or (@dogs.get(id) is some(dog) and dog.body.is_near(@den.at, home_reach))
  }

  for id in 0..@council.members.size {
    if @is_hunting(id) and not @dogs[id].body.is_near(@den.at, home_reach) { return false }
  }

  true
}

// Deals a carcass out among the hunters to carry, as far as the pack has room for it.
pub fn Pack.load(edit self, take carcass: Carcass, edit dice: Dice) {
  require @council.stage is :away(_, _)
  claim any Carcass.butcher(_, _) returned meat {
    @larder.haul == min(old @larder.carried() + meat, room_in(old @larder.portions, @carriers))
      and @larder.haul + @larder.left == old @larder.carried() + meat
      and @larder.supplied == old @larder.supplied + meat - @larder.left
  }

  claim are_the_hunters(@carriers, @council.members)

  hunters = @hunters()
  @larder.load(carcass.butcher(edit dice), hunters)
  @carriers = hunters
}

// Returns the dog that got a mouthful, which wakes it. Nobody eats until every hunter is back at
// the den.
pub fn Pack.serve(edit self, hunter: DogId) -> DogId? {
  require hunter < @council.members.size
  claim (result is not none)
    == (old @are_hunters_home() and (old @larder.portions)[hunter].load > 0)
  claim if result is none { @larder.portions == old @larder.portions }

  // No grown dog is served while a pup is hungry, and no hunter while a dog at home is.
  claim if result is some(fed) {
    every id, portion in old @larder.portions {
      @larder.portions[id].belly == portion.belly + (if id == fed { 1 } else { 0 })
        and (portion.belly >= larder.full or @place_in_line(fed) <= @place_in_line(id))
    }
  }

  // Dogs at home are only fed until they aren't hungry.
  claim if result is some(fed) {
    @council.members[fed].state is :hunting or @larder.portions[fed].belly <= larder.full
  }

  // A mouthful wakes the dog that gets it, and ends no other dog's soothing.
  claim if result is some(fed) {
    not @is_asleep(fed) and only_differ_at(@soothed_for, old @soothed_for, fed)
  } else {
    identical(@soothed_for, old @soothed_for)
  }

  if not @are_hunters_home() { return none }
  spec before = @larder.portions
  spec ids = range_list(0, before.size)
  served = @larder.serve(hunter, @council.members)

  // A mouthful takes one from the load and one from the room, so the two run out together at worst.
  proof if served is some(fed) {
    sum_differs_at(
      ids,
      fed,
      id => lack(before[id], @carriers.has(id)),
      id => lack(@larder.portions[id], @carriers.has(id)),
    )
  } else if before[hunter].load > 0 {
    sum_bounds(ids, id => lack(before[id], @carriers.has(id)), 0, 0)
  }

  if served is some(fed) { @rouse(fed) }
  served
}

spec fn Pack.place_in_line(self, id: DogId) -> Int {
  member = @council.members[id]
  if member.rank is :pup { 1 } else if member.state is not :hunting { 2 } else { 3 }
}

// Ends the hunt, unless a hunter is still out or still has meat to share.
pub fn Pack.come_home(edit self) -> Bool {
  claim result == (old @are_hunters_home() and old @larder.carried() == 0)
  claim if result and old @council.stage is :away(_, _) {
    @council.stage is :resting
  } else {
    @council == old @council
  }

  if not @are_hunters_home() or @larder.carried() > 0 { return false }
  @council.come_home()
  true
}

// ## Digestion

// At each thought, a dog may digest a mouthful, and feels its belly and the heat.
pub fn Pack.feel(edit self, weather: Weather, edit dice: Dice) {
  for id, edit dog in @dogs {
    if dice.chance(thought_seconds / seconds_per_mouthful) { @larder.digest(id) }

    // A cloud can take away all of the heat, but an acacia's thin leaves only take the edge off it.
    open_heat = weather.heat(dog.body.at)
    shade = if open_heat > 0 { @den.tree.shade(dog.body.at, weather.sky) * 0.25 } else { 0 }
    dog.feel(
      @council.members[id].state,
      @larder.portions[id].belly,
      open_heat * (1 - shade),
      thought_seconds,
    )
  }
}
