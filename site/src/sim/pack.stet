// A family of dogs that share a den.
import shading { Vec2, smoothstep }
import ../rules/council { Council, DogId, Rank }
import ../rules/larder { Larder }
import ./den { Den }
import ./dice { Dice }
import ./dog { Dog }
import ./sky { Sky }
import ./herd { Herd }
import ./hunt { Hunt }
import ./weather { Weather }

// Dogs move at every step, but only make up their minds this often.
pub const thought_seconds: F32 = 0.25

const seconds_per_mouthful: F32 = 12
const elbow_room: F32 = 1.5

// The dogs are in the same order in `dogs`, `council` and `larder`. `countdown` is the seconds
// that are left of a rally, or of the lull after one. `carriers` are the hunters who brought the
// latest haul.
pub data Pack {
  den: Den,
  dogs: List<Dog>,
  council: Council,
  larder: Larder,
  meeting_place: Vec2,
  hunt: Hunt? = none,
  carriers: List<DogId> = [],
  last_rally_failed: Bool = false,
  countdown: F32 = 0,
  until_thought: F32,
}

// Every pack has enough grown dogs to carry a yearling's rally.
fn choose_ranks(edit dice: Dice) -> List<Rank> {
  List.filled(2, Rank.alpha)
    + List.filled(dice.roll(1, 2), Rank.elder)
    + List.filled(dice.roll(3, 4), Rank.adult)
    + List.filled(3, Rank.yearling)
    + List.filled(dice.roll(2, 4), Rank.pup)
}

pub fn Pack.new(den: Den, sky: Sky, edit dice: Dice) -> Pack {
  ranks = choose_ranks(edit dice)
  var beds = List<Vec2>()
  for _ in ranks { beds.push(den.choose_bed(sky, beds, edit dice)) }

  last_meal = dice.roll(3, 12)
  Pack {
    den,
    dogs: List.filled_by(ranks.size, id => Dog(ranks[id], beds[id], edit dice)),
    council: Council(ranks),
    larder: Larder(ranks.map(_ => last_meal + dice.roll(0, 2))),
    meeting_place: den.at,
    until_thought: dice.between(0, thought_seconds),
  }
}

pub fn Pack.ids(self) -> List<DogId> { List.filled_by(@dogs.size, id => id) }

pub fn Pack.is_pup(self, id: DogId) -> Bool { @council.members[id].rank is :pup }

pub fn Pack.is_hunting(self, id: DogId) -> Bool { @council.members[id].state is :hunting }

pub fn Pack.is_sharing(self) -> Bool { @hunt is some(outing) and outing.phase is :sharing }

pub fn Pack.is_asleep(self, id: DogId) -> Bool { @council.members[id].state is :asleep }

// Dogs that are on their feet nudge each other apart, so that they don't merge into one heap.
pub fn Pack.jostle(edit self, seconds: F32) {
  for later in 0..@dogs.size {
    if @dogs[later].stance < 0.5 { continue }
    for earlier in 0..later {
      apart = @dogs[later].body.at - @dogs[earlier].body.at
      if @dogs[earlier].stance < 0.5 or apart.length_squared() > elbow_room * elbow_room {
        continue
      }

      nudge = apart.normalize_or_zero() * ((elbow_room - apart.length()) * min(seconds * 4, 0.5))
      @dogs[later].body.at += nudge
      @dogs[earlier].body.at -= nudge
    }
  }
}

// Whether it's time for the dogs to think again.
pub fn Pack.tick(edit self, seconds: F32) -> Bool {
  @until_thought -= seconds
  if @until_thought > 0 { return false }
  @until_thought += thought_seconds
  true
}

pub fn Pack.feel(edit self, weather: Weather, edit dice: Dice) {
  open_heat = weather.heat(@den.at)
  for id, edit dog in @dogs {
    if dice.chance(thought_seconds / seconds_per_mouthful) { @larder.digest(id) }

    // An acacia's leaves are thin, and only take the edge off the heat.
    shade = if open_heat > 0 { @den.tree.shade(dog.body.at, weather.sky) * 0.25 } else { 0 }
    dog.feel(
      @council.members[id].state,
      @larder.portions[id].belly,
      open_heat * (1 - shade),
      thought_seconds,
    )
  }
}

// Antelope that pass close to the den are a temptation, which lingers after they've gone.
pub fn Pack.watch_for_prey(edit self, herds: [Herd]) {
  nearest = herd.nearest(herds, @den.at, herd => herd.fright == 0)
  nearness = nearest.map(k => smoothstep(14, 9, (herds[k].at - @den.at).length())) else 0
  for edit dog in @dogs {
    dog.mood.temptation = max(nearness, dog.mood.temptation - thought_seconds * 0.08)
  }
}
