import shading { vec2 }
import ./den { Den }
import ./pack { set_bellies }
import ./life
import ./rally
import ./sky { Sky }
import ./weather { Weather }

const dawn = Sky.at(10.0)

data Story { pack: Pack, kills: Int, farthest: F32, morsels: Int, shared: Int }

// A starving pack votes to go, and this follows it until it's home again.
fn one_hunt(seed: u32) -> Story {
  var dice = Dice(seed), marks = Marks {}, farthest: F32 = 0
  var pack = Pack(Den(vec2(250, 200), edit dice), dawn, edit dice)
  var herds: List<Herd> = [Herd(vec2(280, 200), edit dice)]
  set_bellies(edit pack, 0)
  for id in pack.ids() { pack.wake(id) }
  expect rally.propose(edit pack, 0, edit marks, edit dice)
  for id in 1..3 { _ = rally.sneeze(edit pack, id, edit marks) }

  var lost = 0, at_home = List<DogId>()
  for _ in 0..1500 {
    if pack.council.stage is :resting { break }
    herds[0].step([], edit dice, 0.05)
    before = herds[0].antelope.size
    life.step(edit pack, Weather { sky: dawn, clouds: [] }, edit herds, edit marks, edit dice, 0.05)
    lost += before - herds[0].antelope.size
    farthest = max(farthest, (pack.dogs[0].body.at - pack.den.at).length())
    if pack.hunt is not none { at_home = pack.ids().filter(id => not pack.is_hunting(id)) }
    expect at_home.all(id => pack.dogs[id].body.is_near(pack.den.at, 10))
  }

  shared = at_home.sum(id => pack.larder.portions[id].served)
  Story { pack, kills: lost, farthest, morsels: marks.morsels.size, shared }
}

test "hunters go far, come home, and bring food only if they caught something" {
  stories = List.filled_by(100, seed => one_hunt(u32(seed)))
  for story in stories {
    expect story.farthest > 30
    expect story.pack.council.stage is :resting and story.pack.hunt is none
    expect story.kills <= 1 and (story.pack.larder.haul > 0) == (story.kills == 1)
    expect story.pack.larder.carried() == 0
  }

  expect 62 <= stories.sum(story => story.kills) <= 88
}

test "a pack that goes after a herd nearby returns with food" {
  expect List.filled_by(100, seed => one_hunt(u32(seed))).count(story => story.shared > 0) == 100
}

test "a morsel is thrown for each mouthful that's shared, and the pups are filled" {
  story = List.filled_by(4, seed => one_hunt(u32(seed))).first_where(story => story.kills == 1)
    else panic("four hunts failed")
  expect story.morsels == story.shared > 0
  for id in story.pack.ids() {
    if story.pack.is_pup(id) { expect story.pack.larder.portions[id].served >= 10 }
  }
}
