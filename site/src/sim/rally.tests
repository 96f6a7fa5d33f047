import ./pack { set_bellies }
import ./life
import ./herd { Herd }
import ./weather { Weather }
import ../testing/packs { dawn, new_pack }

// Dog `proposer` calls a rally in a pack that's awake, and this runs it to its end.
fn after_rally(proposer: DogId, belly: Size, seed: u32) -> (Pack, Marks) {
  var dice = Dice(seed), marks = Marks {}, herds = List<Herd>()
  var pack = new_pack(dawn, edit dice)
  set_bellies(edit pack, belly)
  for id in pack.ids() { pack.wake(id) }
  expect propose(edit pack, proposer, edit marks, edit dice)
  while pack.council.stage is :rallying(_) {
    _ = life.step(
      edit pack,
      Weather { sky: dawn, clouds: [] },
      edit herds,
      edit marks,
      edit dice,
      0.05,
    )
  }

  (pack, marks)
}

test "a hungry pack backs its alpha, with a dandelion for each vote, and leaves no ring" (
  seed: u8,
) {
  (pack, marks) = after_rally(0, belly: 0, seed: seed)
  :away(carried, babysitter) = pack.council.stage else panic("the pack stayed")
  expect marks.sneezes.count(sneeze => sneeze.is_vote) == carried.voters.size
  expect marks.rings.is_empty() and babysitter != 0
}

test "a full pack withholds its votes, and the rally leaves a ring" {
  (pack, marks) = after_rally(0, belly: 20, seed: 1)
  expect pack.council.stage is :resting
  expect marks.rings.map(ring => (ring.votes, ring.threshold)) == [(1, 3)]
}

fn wins(proposer: DogId) -> Int {
  results = List.filled_by(40, seed => after_rally(proposer, belly: 6, seed: u32(seed)).0)
  results.count(pack => pack.council.stage is :away(_, _))
}

test "a pack that's in two minds follows its alpha more often than a yearling" {
  expect wins(0) > wins(8) + 15
}

// These dogs vote, the first of them having proposed, and the rally closes with the rest soothed.
fn after_soothing_all_but(voters: [DogId]) -> Pack {
  var dice = Dice(1), marks = Marks {}
  var pack = new_pack(dawn, edit dice)
  for id in voters { pack.wake(id) }
  expect propose(edit pack, voters[0], edit marks, edit dice)
  for id in voters[1..] { _ = sneeze(edit pack, id, edit marks) }
  for id in pack.ids() { _ = pack.soothe(id) }
  _ = close(edit pack, edit marks)
  expect pack.ids().all(id => pack.is_asleep(id) == not voters.has(id))
  pack
}

test "a pack that leaves has a voter babysit sooner than wake a soothed dog" {
  pack = after_soothing_all_but([0, 1, 2])
  expect pack.council.stage is :away(_, babysitter) and babysitter is 1 | 2
  expect pack.hunters().size == 2 and pack.hunters()[0] == 0
}

test "a rally fails as usual when every dog but its proposer is soothed" {
  expect after_soothing_all_but([0]).council.stage is :resting
}
