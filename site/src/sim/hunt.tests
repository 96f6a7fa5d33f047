import shading { vec2 }
import ./pack { set_bellies }
import ./life
import ./rally
import ./weather { Weather }
import ../testing/packs { dawn, new_pack }

data Story { pack: Pack, kills: Int, farthest: F32, morsels: Int, shared: Int }

// What may befall a hunt. Rivals take every antelope that the nearest herd can spare, so many steps
// after the vote.
type Upset = calm | rivals(step: u8)

// The first few dogs of a pack vote to go, and this follows it until it's home again. `prey` is
// where each herd is, from the den, and `belly` is what each dog holds at the start. The dogs that
// are still asleep may be soothed.
fn one_hunt(
  seed: u32,
  awake: Int = 99,
  prey: [Vec2] = [vec2(30, 0)],
  upset: Upset = :calm,
  belly: Size = 0,
  are_sleepers_soothed: Bool = false,
) -> Story {
  var dice = Dice(seed), marks = Marks {}, farthest: F32 = 0
  var pack = new_pack(dawn, edit dice)
  var herds = prey.map(offset => Herd(pack.den.at + offset, edit dice))
  set_bellies(edit pack, belly)
  for id in 0..min(awake, pack.dogs.size) { pack.wake(id) }
  expect rally.propose(edit pack, 0, edit marks, edit dice)
  for id in 1..3 { _ = rally.sneeze(edit pack, id, edit marks) }
  if are_sleepers_soothed {
    for id in awake..pack.dogs.size { _ = pack.soothe(id) }
  }

  var lost = 0, at_home = List<DogId>()
  for step in 0..3000 {
    if pack.council.stage is :resting { break }
    befall(upset, step, edit herds, pack.den.at)
    for edit herd in herds { herd.step([], edit dice, 0.05) }
    before = herds.sum(herd => herd.antelope.size)
    _ = life.step(
      edit pack,
      Weather { sky: dawn, clouds: [] },
      edit herds,
      edit marks,
      edit dice,
      0.05,
    )
    lost += before - herds.sum(herd => herd.antelope.size)
    farthest = max(farthest, (pack.dogs[0].body.at - pack.den.at).length())
    if pack.hunt is not none { at_home = pack.ids().filter(id => not pack.is_hunting(id)) }
    expect at_home.all(id => pack.dogs[id].body.is_near(pack.den.at, 10))
  }

  shared = at_home.sum(id => pack.larder.portions[id].served)
  Story { pack, kills: lost, farthest, morsels: marks.morsels.size, shared }
}

fn befall(upset: Upset, step: Int, edit herds: [Herd], den: Vec2) {
  match upset {
    :calm => {}
    :rivals(when) => if step == when {
      k = herd.nearest(herds, den, _ => true) else panic("there are no herds")
      while herds[k].lose_one(den) is not none {}
    }
  }
}

test "hunters go far, catch one antelope, and come home to share it" {
  for seed in 0..100 {
    story = one_hunt(u32(seed))
    expect story.farthest > 30
    expect story.pack.council.stage is :resting and story.pack.hunt is none
    expect story.kills == 1 and story.pack.larder.haul >= story.shared > 0
    expect story.pack.larder.carried() == 0
  }
}

test "hunters with nothing to catch come home, and nobody is fed" {
  out_of_reach = one_hunt(1, prey: [vec2(230, 230)])
  expect out_of_reach.farthest > 150
  for story in [out_of_reach, one_hunt(1, upset: :rivals(60)), one_hunt(1, prey: [])] {
    expect story.pack.council.stage is :resting and story.pack.hunt is none
    expect story.kills == 0 and story.pack.larder.haul == 0 and story.morsels == 0
  }
}

test "any party returns with food while a herd within a run has an antelope to spare" (
  seed: u32,
  rivals_step: u8?,
) {
  var dice = Dice(seed)
  story = one_hunt(
    seed,
    awake: dice.roll(3, 12),
    prey: [dice.within(50), dice.within(50)],
    upset: rivals_step.map(step => Upset.rivals(step)) else :calm,
  )
  expect story.pack.council.stage is :resting and story.kills == 1 and story.shared > 0
}

test "a morsel is thrown for each mouthful that's shared, and the pups are filled" {
  story = one_hunt(0)
  expect story.morsels == story.shared > 0
  for id in story.pack.ids() {
    if story.pack.is_pup(id) { expect story.pack.larder.portions[id].served >= 10 }
  }
}

test "a few well-fed hunters don't eat a whole antelope" {
  story = one_hunt(0, awake: 3, belly: 25)
  expect story.kills == 1
  expect story.pack.larder.portions.map(portion => portion.belly).max() == 30
}

test "two hunters return with food, when the third voter has to babysit" (seed: u32) {
  story = one_hunt(seed, awake: 3, are_sleepers_soothed: true)
  expect story.pack.carriers.size == 2
  expect story.pack.council.stage is :resting and story.kills == 1 and story.shared > 0
}
