import shading { vec2 }

fn run(edit world: World, seconds: Int) {
  for _ in 0..seconds * 5 { world.step(0.2) }
}

fn at_noon() -> World {
  var world = World(1)
  run(edit world, 55)
  world
}

test "the viewer finds the dog that's under the pointer, and none in empty grass" {
  world = World(1)
  expect world.dog_near(world.packs[7].dogs[3].chest(), reach: 1) == DogAddress { pack: 7, dog: 3 }
  expect world.dog_near(vec2(-50, -50), reach: 1) is none
}

test "a cloud that's pulled over a den cools its dogs" {
  var world = at_noon()
  k = world.packs.find_where(pack => pack.dogs[0].mood.heat > 0.6) else panic("nobody is hot")
  world.pull_cloud(copy world.packs[k].den.at)
  run(edit world, 8)
  expect world.packs[k].dogs.all(dog => dog.mood.heat < 0.1)
}

test "a herd that's led to a den tempts its dogs" {
  var world = at_noon()
  k = world.packs.find_where(pack => pack.dogs[0].mood.temptation == 0)
    else panic("all are tempted")
  world.lead_herd(world.packs[k].den.at + vec2(0, 8))
  run(edit world, 12)
  expect world.packs[k].dogs.all(dog => dog.mood.temptation > 0.5)
}

test "a drag keeps hold of one cloud, even past the others" {
  var world = World(1)
  for cloud in copy world.clouds { world.pull_cloud(cloud.at) }
  expect world.clouds.count(cloud => cloud.moored > 0) == 1

  world.let_go()
  world.pull_cloud(copy world.clouds[5].at)
  expect world.clouds.count(cloud => cloud.moored > 0) == 2
}
