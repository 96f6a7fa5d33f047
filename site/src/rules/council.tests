const ranks: List<Rank> = [
  :alpha, :alpha, :elder, :adult, :adult, :adult, :yearling, :yearling, :yearling, :pup,
]

const pup = 9

fn wide_awake() -> Council {
  var council = Council(ranks)
  for dog in 0..ranks.size { council.wake(dog) }
  council
}

fn leaves(proposer: DogId, votes: Size) -> Bool {
  var council = wide_awake()
  expect council.propose(proposer)
  for dog in 0..votes { expect council.sneeze(dog) == :counted }
  council.close(babysitter: 8)
}

test "an alpha needs three votes, an elder four, an adult six and a yearling eight" {
  expect leaves(0, votes: 3) and not leaves(0, votes: 2)
  expect leaves(2, votes: 4) and not leaves(2, votes: 3)
  expect leaves(3, votes: 6) and not leaves(3, votes: 5)
  expect leaves(6, votes: 8) and not leaves(6, votes: 7)
}

test "one dog can't carry a rally by sneezing again and again" {
  var council = wide_awake()
  expect council.propose(0)
  expect council.sneeze(1) == :counted
  for _ in 0..5 {
    council.doze(1)
    council.wake(1)
    expect council.sneeze(1) == :already_counted
  }

  expect not council.close(babysitter: 8)
}

test "sleepers and pups neither propose nor vote" {
  var council = wide_awake()
  council.doze(1)
  expect not council.propose(1) and not council.propose(pup)
  expect council.sneeze(0) == :no_rally
  expect council.propose(0)
  expect council.sneeze(1) == :asleep
  expect council.sneeze(pup) == :too_young
}

test "votes don't carry over from a failed rally" {
  var council = wide_awake()
  for _ in 0..2 {
    expect council.propose(0)
    expect council.sneeze(0) == :counted and council.sneeze(1) == :counted
    expect not council.close(babysitter: 8)
  }
}

test "the babysitter, the sleepers and the pups stay behind" {
  var council = wide_awake()
  council.doze(4)
  council.doze(8)
  expect council.propose(0)
  for dog in 0..3 { _ = council.sneeze(dog) }
  expect council.close(babysitter: 8)

  council.doze(8)
  expect council.members.count(member => member.state is :hunting) == 7
  expect [4, 8, pup].map(dog => council.members[dog].state) == [:asleep, :awake, :awake]

  council.come_home()
  expect council.members.all(member => member.state is not :hunting)
}

test "a voter can't be soothed until its rally has closed, but any other dog can" {
  var council = wide_awake()
  expect council.propose(0) and council.sneeze(0) == :counted and council.sneeze(1) == :counted
  expect [0, 1, 2, 2, pup].map(dog => council.soothe(dog))
    == [:voted, :voted, :settled, :slept_on, :settled]
  expect council.sneeze(2) == :asleep and not council.close(babysitter: 8)
  expect council.soothe(0) == :settled
}

test "a hunter can't be soothed, and a babysitter only can if another is awake to take over" {
  var council = wide_awake()
  council.doze(4)
  expect council.propose(0)
  for dog in 0..3 { _ = council.sneeze(dog) }
  expect council.close(babysitter: 8)
  expect council.soothe(0) == :hunting and council.soothe(8) == :only_babysitter

  council.wake(4)
  expect council.soothe(8) == :settled and council.soothe(4) == :only_babysitter
  council.doze(4)
  expect [4, 8].map(dog => council.members[dog].state) == [:awake, :asleep]
}
