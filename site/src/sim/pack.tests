import shading { vec2 }

// Only a test can give a pack food that it didn't hunt.
pub fn set_bellies(edit pack: Pack, belly: Size) { pack.larder = Larder(pack.dogs.map(_ => belly)) }

// Dogs 0, 1 and 2 of a starving pack have voted to go, and are still standing at the den.
fn setting_out() -> Pack {
  var dice = Dice(1)
  var pack = Pack(Den(vec2(250, 200), edit dice), Sky.at(10.0), edit dice)
  set_bellies(edit pack, 0)
  for id in 0..3 { pack.wake(id) }
  expect pack.propose(1)
  for id in 0..3 { expect pack.sneeze(id) == :counted }
  expect pack.close_rally(babysitter: 3)
  pack
}

fn catch_one(edit pack: Pack) {
  var dice = Dice(1)
  var prey = Herd(pack.den.at, edit dice)
  pack.load(prey.lose_one(pack.den.at) else panic("the herd is too small"), edit dice)
}

test "the proposer leads the hunters" { expect setting_out().hunters() == [1, 0, 2] }

test "nobody is fed until the last hunter is within nine meters of the den" {
  var pack = setting_out()
  catch_one(edit pack)
  for way in [vec2(1, 0), vec2(-1, 0), vec2(0, 1), vec2(0.6, -0.8)] {
    pack.dogs[2].body.at = pack.den.at + way * 9.1
    expect pack.serve(0) is none and pack.serve(2) is none
    pack.dogs[2].body.at = pack.den.at + way * 8.9
    expect pack.serve(0) is some(fed) and pack.is_pup(fed)
  }

  expect pack.larder.carried() == pack.larder.haul - 4
}

test "a hunt isn't over while a hunter is out, or has meat to share" {
  var pack = setting_out()
  pack.dogs[0].body.at = pack.den.at + vec2(20, 0)
  expect not pack.come_home()

  pack.dogs[0].body.at = pack.den.at
  catch_one(edit pack)
  for hunter in pack.hunters() {
    while pack.larder.portions[hunter].load > 0 {
      expect not pack.come_home()
      expect pack.serve(hunter) is not none
    }
  }

  expect pack.come_home() and pack.council.stage is :resting
}
