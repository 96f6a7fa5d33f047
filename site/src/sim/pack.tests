import shading { vec2 }
import ../rules/larder { top_up }
import ./weather { Cloud }
import ../testing/packs { dawn, new_pack, noon }
import ./herd { Herd }

// Only a test can give a pack food that it didn't hunt.
pub fn set_bellies(edit pack: Pack, belly: Size) { pack.larder = Larder(pack.dogs.map(_ => belly)) }

// Undoes digestion, so that each dog has this much and what it's been served on the present hunt.
pub fn hold_bellies(edit pack: Pack, bellies: [Size]) {
  is_mealtime = pack.hunt?.has_killed == true
  top_up(
    edit pack.larder,
    pack.ids()
      .map(id => bellies[id] + (if is_mealtime { pack.larder.portions[id].served } else { 0 })),
  )
}

// A pack whose hunters have just voted to go. It has a dog for each of these bellies, in this
// order.
pub fn party(hunters: [Size], sitters: [Size], pups: [Size]) -> Pack {
  var dice = Dice(1)
  loop {
    var pack = new_pack(dawn, edit dice)
    bellies = hunters + sitters + pups
    if pack.dogs.size != bellies.size or pack.ids().count(id => pack.is_pup(id)) != pups.size {
      continue
    }

    pack.larder = Larder(bellies)
    send_out(edit pack, hunters.size)
    return pack
  }
}

// The first few dogs vote to go, and the next one babysits.
pub fn send_out(edit pack: Pack, hunters: Size) {
  for id in pack.ids() {
    if id < hunters { pack.wake(id) } else { pack.doze(id) }
  }

  expect pack.propose(1)
  for id in 0..3 { expect pack.sneeze(id) == :counted }
  expect pack.close_rally(babysitter: hunters)
}

// Dogs 0, 1 and 2 of a starving pack have voted to go, and are still standing at the den.
fn setting_out() -> Pack {
  var dice = Dice(1)
  var pack = new_pack(dawn, edit dice)
  set_bellies(edit pack, 0)
  send_out(edit pack, 3)
  pack
}

fn catch_one(edit pack: Pack) {
  var dice = Dice(1)
  var prey = Herd(pack.den.at, edit dice)
  pack.load(prey.lose_one(pack.den.at) else panic("the herd is too small"), edit dice)
}

test "the proposer leads the hunters" { expect setting_out().hunters() == [1, 0, 2] }

test "nobody is fed until the last hunter is within nine meters of the den" {
  var pack = setting_out()
  catch_one(edit pack)
  for way in [vec2(1, 0), vec2(-1, 0), vec2(0, 1), vec2(0.6, -0.8)] {
    pack.dogs[2].body.at = pack.den.at + way * 9.1
    expect pack.serve(0) is none and pack.serve(2) is none
    pack.dogs[2].body.at = pack.den.at + way * 8.9
    expect pack.serve(0) is some(fed) and pack.is_pup(fed)
  }

  expect pack.larder.carried() == pack.larder.haul - 4
}

test "a hunt isn't over while a hunter is out, or has meat to share" {
  var pack = setting_out()
  pack.dogs[0].body.at = pack.den.at + vec2(20, 0)
  expect not pack.come_home()

  pack.dogs[0].body.at = pack.den.at
  catch_one(edit pack)
  for hunter in pack.hunters() {
    while pack.larder.portions[hunter].load > 0 {
      expect not pack.come_home()
      expect pack.serve(hunter) is not none
    }
  }

  expect pack.come_home() and pack.council.stage is :resting
}

// How hot dog 0 gets if it stays at a place through noon, with one cloud in the sky.
fn heat_at(place: Vec2, cloud: Cloud) -> F32 {
  var pack = setting_out(), dice = Dice(1)
  pack.dogs[0].body.at = place
  for _ in 0..60 { pack.feel(Weather { sky: noon, clouds: [cloud] }, edit dice) }

  pack.dogs[0].mood.heat
}

test "a cloud over the edge of a den cools the dog that's under it" {
  expect heat_at(vec2(255, 200), Cloud { at: vec2(261, 200), radius: 10, seed: 0 }) < 0.01
}

test "a cloud over the den doesn't cool a hunter who's out in the sun" {
  expect heat_at(vec2(300, 200), Cloud { at: vec2(250, 200), radius: 10, seed: 0 }) > 0.9
}

// The shadow's edge is soft, and an acacia takes off up to a quarter of the heat.
test "each dog feels the heat of the place where it is, wherever its den and its pack are" (
  seed: u32,
) {
  var dice = Dice(seed)
  var pack = new_pack(noon, edit dice)
  cloud = Cloud { ..Cloud(edit dice), at: pack.den.at + dice.within(20) }
  for edit dog in pack.dogs { dog.body.at = pack.den.at + dice.within(25) }
  for _ in 0..60 { pack.feel(Weather { sky: noon, clouds: [cloud] }, edit dice) }

  for dog in pack.dogs {
    radii = (dog.body.at - cloud.at).length() / cloud.radius
    is_by_the_tree = dog.body.is_near(pack.den.tree.at, 7)
    if radii < 0.7 { expect dog.mood.heat < 0.01 }
    if radii > 1.1 {
      expect dog.mood.heat > (if is_by_the_tree { 0.7 } else { 0.95 })
    }
  }
}
