import shading { vec2 }

// Only a test can choose where the clouds are.
pub fn set_clouds(edit world: World, take clouds: List<Cloud>) { world.clouds = clouds }

// Leaves just the first pack, under a clear sky and with no prey.
pub fn clear_around_first_pack(edit world: World) {
  world.packs.truncate(1)
  world.den_sites.truncate(1)
  world.herds.clear()
  world.clouds.clear()
}

pub fn change_first_pack(edit world: World, change: fn(edit Pack)) { change(edit world.packs[0]) }

// Puts the only herd at a place, and gives the world new luck.
pub fn set_herd(edit world: World, at: Vec2, luck: u32 = 0) {
  world.dice = Dice(luck)
  world.herds = List.filled_by(1, _ => Herd(at, edit world.dice))
}

pub fn scare_herds(edit world: World, from: Vec2) {
  for edit herd in world.herds { herd.scare(from) }
}

fn run(edit world: World, seconds: Int) {
  for _ in 0..seconds * 5 { _ = world.step(0.2) }
}

fn at_noon() -> World {
  var world = World(1)
  run(edit world, 55)
  world
}

test "a cloud that's pulled over a den cools its dogs" {
  var world = at_noon()
  k = world.packs.find_where(pack => pack.dogs[0].mood.heat > 0.6) else panic("nobody is hot")
  world.take_hold(copy world.packs[k].den.at)
  world.pull_cloud(copy world.packs[k].den.at)
  run(edit world, 8)
  expect world.packs[k].dogs.all(dog => dog.mood.heat < 0.1)
}

test "a herd that's led to a den tempts its dogs" {
  var world = at_noon()
  k = world.packs.find_where(pack => pack.dogs[0].mood.temptation == 0)
    else panic("all are tempted")
  world.take_hold(world.packs[k].den.at + vec2(0, 8))
  world.lead_herd(world.packs[k].den.at + vec2(0, 8))
  run(edit world, 12)
  expect world.packs[k].dogs.all(dog => dog.mood.temptation > 0.5)
}

test "a drag keeps hold of one cloud, even past the others" {
  var world = World(1)
  world.take_hold(copy world.clouds[0].at)
  for cloud in copy world.clouds { world.pull_cloud(cloud.at) }
  expect world.clouds.count(cloud => cloud.moored > 0) == 1

  world.let_go()
  world.take_hold(copy world.clouds[5].at)
  world.pull_cloud(copy world.clouds[5].at)
  expect world.clouds.count(cloud => cloud.moored > 0) == 2
}

// Checks what the proofs can't: that the dogs on the plain do what their councils have decided.
fn check_rules(world: World) {
  for pack in world.packs {
    expect (pack.hunt is not none) == (pack.council.stage is :away(_, _))
    expect pack.hunt is not none or pack.larder.carried() == 0
    for id, dog in pack.dogs {
      expect dog.body.at.is_finite()
      expect pack.is_hunting(id) or dog.body.is_near(pack.den.at, 12)
    }
  }
}

// The viewer tickles noses all over the plain, and drags clouds and herds to its very edges.
fn meddle(edit world: World, edit dice: Dice) {
  pack = dice.roll(0, world.packs.size - 1)
  for _ in 0..6 {
    _ = world.tickle(DogAddress { pack, dog: dice.roll(0, world.packs[pack].dogs.size - 1) })
  }

  place = plain.anywhere(edit dice) * 1.2 - 40
  if world.held_cloud is none { world.take_hold(place) }
  if dice.chance(0.5) { world.pull_cloud(place) } else { world.lead_herd(place) }
  if dice.chance(0.2) { world.let_go() }
}

test "through a day of meddling, only hunters leave home, and every hunt ends" {
  set_time_limit(5m)
  var world = World(2), dice = Dice(3), hunts = 0
  var away_for = List.filled(world.packs.size, 0)
  for _ in 0..180 {
    for _ in 0..15 { _ = world.step(1.0 / 15.0) }
    meddle(edit world, edit dice)
    check_rules(world)
    for k, pack in world.packs {
      away_for[k] = if pack.hunt is none { 0 } else { away_for[k] + 1 }
      if away_for[k] == 1 { hunts += 1 }
      expect away_for[k] < 90
    }
  }

  expect hunts > world.packs.size
}

fn share_away(world: World) -> F32 {
  F32(world.packs.count(pack => pack.hunt is not none)) / F32(world.packs.size)
}

test "left alone, the plain sleeps at noon and hunts at dusk, and some rallies fail" {
  var world = at_noon()
  run(edit world, 15)
  expect share_away(world) < 0.1
  run(edit world, 50)
  expect share_away(world) > 0.35
  expect world.marks.rings.count(ring => ring.age < 20) > 20
  expect world.marks.rings.all(ring => 1 <= ring.votes < ring.threshold)
}

test "after a quarter of an hour, every pack still has antelope within a short run" {
  set_time_limit(5m)
  var world = World(1)
  run(edit world, 900)
  distances = world.packs.map(
    pack => world.herds.map(herd => (herd.at - pack.den.at).length()).min() else panic("no herds")
  )
  expect distances.count(distance => distance < 50) > distances.size * 3 / 4
  expect distances.all(distance => distance < 120)
}
