import ../testing/steps { hurried_step, usual_step }

const middle = vec2(250, 300)

fn run(edit herd: Herd, dens: [Vec2], seconds: Int) {
  var dice = Dice(2)
  for _ in 0..seconds * 10 { herd.step(dens, edit dice, 0.1) }
}

fn new_herd() -> Herd {
  var dice = Dice(1)
  Herd(middle, edit dice)
}

test "a herd bolts away from a hunter, and keeps together" {
  var herd = new_herd()
  for _ in 0..4 { herd.scare(middle - vec2(5, 0)) }
  run(edit herd, [], 2)
  expect herd.at.x > middle.x + 8
  expect herd.antelope.all(one => one.body.is_near(herd.at, 8))
}

test "a herd moves off a den" {
  var herd = new_herd()
  run(edit herd, [middle + vec2(1, 1)], 15)
  expect (herd.at - middle).length() > 9
}

fn place_at(east: u8, south: u8) -> Vec2 {
  plain.inside(vec2(F32(east), F32(south)) / 255 * plain.size)
}

// It comes at 13 meters a second, and slows as it gets near. A lead lasts for 15 seconds if that
// brings the herd to within two meters, and otherwise until it's there.
fn expect_arrival(edit herd: Herd, place: Vec2, is_hurried: Bool) {
  var dice = Dice(2), left: F32 = 15, is_late = false
  seconds = if is_hurried { hurried_step } else { usual_step }
  herd.lead_to(place)
  loop {
    (was_at, way) = (copy herd.at, place - herd.at)
    left = max(left - seconds, 0)
    if left == 0 and way.length() > 2 { is_late = true }
    herd.step([], edit dice, seconds)
    if left == 0 and not is_late { expect herd.lead is none }
    if herd.lead is none {
      expect left == 0 and way.length() <= (if is_late { 0.5 } else { 2 })
      return
    }

    if herd.fright > 0 { continue }
    wanted = was_at + way.normalize_or_zero() * min(13, way.length() * 1.2) * seconds
    expect (herd.at - plain.inside(wanted)).length() < 0.001
  }
}

test "a led herd arrives from anywhere, even if it's still bolting when the lead begins" (
  places: List<(u8, u8)>,
  is_bolting: Bool,
  is_hurried: Bool,
) {
  var herd = new_herd()
  for (east, south) in places {
    if is_bolting { herd.scare(middle) }
    expect_arrival(edit herd, place_at(east, south), is_hurried)
  }
}

test "so does one that fifteen seconds only just bring there, or only just don't" {
  for is_hurried in [false, true] {
    for tenths in 1700..2050 {
      var herd = new_herd()
      expect_arrival(edit herd, middle + vec2(F32(tenths) / 10, 0), is_hurried)
    }
  }
}

test "a fright ends a long lead, and so does another lead" {
  var herd = new_herd()
  herd.lead_to(vec2(6, 10))
  run(edit herd, [], 16)
  expect herd.is_following_lead()
  expect_arrival(edit herd, middle, is_hurried: false)

  herd.lead_to(vec2(6, 10))
  run(edit herd, [], 16)
  herd.scare(herd.at - vec2(5, 0))
  run(edit herd, [], 3)
  expect not herd.is_following_lead()
}

// A place is in 255ths of the plain, and a chase comes from so many 255ths of a turn.
type Push = chase(from: u8, seconds: u8) | lead(east: u8, south: u8)

test "wherever a herd is chased or led, it finds its way back between the dens" (
  seed: u32,
  pushes: List<Push>,
) {
  var dice = Dice(seed)
  (dens, start) = (plain.den_sites(edit dice), plain.anywhere(edit dice))
  var herd = Herd(start, edit dice)
  for push in pushes {
    match push {
      :chase(from, seconds) => for _ in 0..seconds % 25 {
        herd.scare(herd.at + direction(F32(from) / 255 * tau) * 5)
        run(edit herd, dens, 1)
      }
      :lead(east, south) => {
        herd.lead_to(place_at(east, south))
        while herd.lead is not none { run(edit herd, dens, 1) }
      }
    }
  }

  var closest = F32.infinity()
  for _ in 0..3000 {
    herd.step(dens, edit dice, 0.2)
    closest = min(closest, (herd.at - start).length())
  }

  expect closest < 25
}

test "hunters can't take the last three, and calves make up the loss" {
  var herd = new_herd()
  for _ in 0..20 { _ = herd.lose_one(middle) }
  expect herd.antelope.size == 3
  run(edit herd, [], 400)
  expect herd.antelope.size == 8 and plain.inside(herd.at) == herd.at
}

test "a grown antelope is 135 mouthfuls, give or take a fifth" (seed: u32) {
  var herd = new_herd(), dice = Dice(seed)
  carcass = herd.lose_one(middle) else panic("the herd is too small")
  expect 108 <= carcass.butcher(edit dice) <= 162
}
