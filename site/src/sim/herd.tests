const middle = vec2(250, 300)

fn run(edit herd: Herd, dens: [Vec2], seconds: Int) {
  var dice = Dice(2)
  for _ in 0..seconds * 10 { herd.step(dens, edit dice, 0.1) }
}

fn new_herd() -> Herd {
  var dice = Dice(1)
  Herd(middle, edit dice)
}

test "a herd bolts away from a hunter, and keeps together" {
  var herd = new_herd()
  for _ in 0..4 { herd.scare(middle - vec2(5, 0)) }
  run(edit herd, [], 2)
  expect herd.at.x > middle.x + 8
  expect herd.antelope.all(one => one.body.is_near(herd.at, 8))
}

test "a herd moves off a den" {
  var herd = new_herd()
  run(edit herd, [middle + vec2(1, 1)], 15)
  expect (herd.at - middle).length() > 9
}

// A place is in 255ths of the plain, and a chase comes from so many 255ths of a turn.
type Push = chase(from: u8, seconds: u8) | lead(east: u8, south: u8)

test "wherever a herd is chased or led, it finds its way back between the dens" (
  seed: u32,
  pushes: List<Push>,
) {
  var dice = Dice(seed)
  (dens, start) = (plain.den_sites(edit dice), plain.anywhere(edit dice))
  var herd = Herd(start, edit dice)
  for push in pushes {
    match push {
      :chase(from, seconds) => for _ in 0..seconds % 25 {
        herd.scare(herd.at + direction(F32(from) / 255 * tau) * 5)
        run(edit herd, dens, 1)
      }
      :lead(east, south) => {
        herd.lead_to(plain.inside(vec2(F32(east), F32(south)) / 255 * plain.size))
        run(edit herd, dens, 15)
      }
    }
  }

  var closest = F32.infinity()
  for _ in 0..3000 {
    herd.step(dens, edit dice, 0.2)
    closest = min(closest, (herd.at - start).length())
  }

  expect closest < 25
}

test "hunters can't take the last three, and calves make up the loss" {
  var herd = new_herd()
  for _ in 0..20 { _ = herd.lose_one(middle) }
  expect herd.antelope.size == 3
  run(edit herd, [], 400)
  expect herd.antelope.size == 8 and plain.inside(herd.at) == herd.at
}

test "a grown antelope is 135 mouthfuls, give or take a fifth" (seed: u32) {
  var herd = new_herd(), dice = Dice(seed)
  carcass = herd.lose_one(middle) else panic("the herd is too small")
  expect 108 <= carcass.butcher(edit dice) <= 162
}
