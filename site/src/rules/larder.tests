// Two hunters, a babysitter and two pups.
const members: List<Member> = [
  Member { rank: :alpha, state: :hunting },
  Member { rank: :adult, state: :hunting },
  Member { rank: :elder, state: :awake },
  Member { rank: :pup, state: :awake },
  Member { rank: :pup, state: :asleep },
]

fn shares_of(meat: Size) -> List<Size> {
  var larder = Larder([0, 0, 6, 2, 5])
  larder.load(meat, hunters: [0, 1])
  for _ in 0..meat {
    for hunter in 0..2 { _ = larder.serve(hunter, members) }
  }

  larder.portions.map(portion => portion.served)
}

test "a small haul all goes to the pups, hungriest first" {
  expect shares_of(3) == [0, 0, 0, 3, 0]
  expect shares_of(7) == [0, 0, 0, 5, 2]
}

test "the babysitter is next, and the hunters keep what's left" {
  expect shares_of(15) == [0, 0, 2, 8, 5]
  expect shares_of(23) == [3, 3, 4, 8, 5]
}

// The room is 30 for each hunter, and 4, 8 and 5 at home.
test "the shares add up to the meat, or to the pack's room if that's less" (meat: u8) {
  expect shares_of(meat).sum() == min(meat, 77)
}

test "hunters leave what the pack has no room for, and a full one gives to another" {
  pack = [Member { rank: :adult, state: :hunting }] + members + [Member { rank: :yearling }]
  var larder = Larder([25, 28, 30, 4, 0, 7, 14])
  larder.load(135, hunters: [0, 1, 2])
  expect larder.haul == 26 and larder.left == 109
  for hunter in [2, 1, 0] {
    while larder.serve(hunter, pack) is not none {}
  }

  expect larder.portions.map(portion => portion.belly) == [30, 30, 30, 10, 10, 10, 14]
  expect larder.carried() == 0
}

test "a hunter eats its own load until it holds 30, and only then gives to another" {
  var larder = Larder([29, 0, 10, 10, 10])
  larder.load(6, hunters: [0, 1])
  expect List.filled_by(4, _ => larder.serve(0, members)) == [0, 1, 1, none]
}

test "an empty belly has nothing to digest" {
  var larder = Larder([1])
  for _ in 0..3 { larder.digest(0) }
  expect larder.portions[0].belly == 0 and larder.burned == 1
}

test "a haul's shares are added up by who got them" {
  var larder = Larder([0, 0, 6, 2, 5])
  larder.load(24, hunters: [0, 1])
  for _ in 0..9 {
    for hunter in 0..2 { _ = larder.serve(hunter, members) }
  }

  expect larder.shares(members, [0, 1])
    == Shares { haul: 24, pups: 13, babysitters: 4, hunters: 1, carried: 6, left: 0 }
}

// Only a test can put food straight into bellies, and keep the haul as it is.
pub fn top_up(edit larder: Larder, bellies: [Size]) {
  for dog, edit portion in larder.portions {
    larder.supplied = larder.supplied + bellies[dog] - portion.belly
    portion.belly = bellies[dog]
  }
}
