// Two hunters, a babysitter and two pups.
const members: List<Member> = [
  Member { rank: :alpha, state: :hunting },
  Member { rank: :adult, state: :hunting },
  Member { rank: :elder, state: :awake },
  Member { rank: :pup, state: :awake },
  Member { rank: :pup, state: :asleep },
]

fn shares_of(meat: Size) -> List<Size> {
  var larder = Larder([0, 0, 6, 2, 5])
  larder.load(meat, hunters: [0, 1])
  for _ in 0..meat {
    for hunter in 0..2 { _ = larder.serve(hunter, members) }
  }

  larder.portions.map(portion => portion.served)
}

test "a small haul all goes to the pups, hungriest first" {
  expect shares_of(3) == [0, 0, 0, 3, 0]
  expect shares_of(7) == [0, 0, 0, 5, 2]
}

test "the babysitter is next, and the hunters keep what's left" {
  expect shares_of(15) == [0, 0, 2, 8, 5]
  expect shares_of(23) == [3, 3, 4, 8, 5]
}

test "the shares add up to the haul" (meat: u8) { expect shares_of(meat).sum() == meat }

test "an empty belly has nothing to digest" {
  var larder = Larder([1])
  for _ in 0..3 { larder.digest(0) }
  expect larder.portions[0].belly == 0 and larder.burned == 1
}

test "a haul's shares are added up by who got them" {
  var larder = Larder([0, 0, 6, 2, 5])
  larder.load(24, hunters: [0, 1])
  for _ in 0..9 {
    for hunter in 0..2 { _ = larder.serve(hunter, members) }
  }

  expect larder.shares(members, [0, 1])
    == Shares { haul: 24, pups: 13, babysitters: 4, hunters: 1, carried: 6 }
}
