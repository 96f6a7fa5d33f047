import ./den { Den }
import ./pack { set_bellies }
import ./life
import ./sky { Sky }
import ./herd { Herd }
import ./weather { Weather }

const dawn = Sky.at(10.0)

// Dog `proposer` calls a rally in a pack that's awake, and this runs it to its end.
fn after_rally(proposer: DogId, belly: Size, seed: u32) -> (Pack, Marks) {
  var dice = Dice(seed), marks = Marks {}, herds = List<Herd>()
  var pack = Pack(Den(vec2(250, 200), edit dice), dawn, edit dice)
  set_bellies(edit pack, belly)
  for id in pack.ids() { pack.wake(id) }
  expect propose(edit pack, proposer, edit marks, edit dice)
  while pack.council.stage is :rallying(_) {
    _ = life.step(
      edit pack,
      Weather { sky: dawn, clouds: [] },
      edit herds,
      edit marks,
      edit dice,
      0.05,
    )
  }

  (pack, marks)
}

test "a hungry pack backs its alpha, with a dandelion for each vote, and leaves no ring" (
  seed: u8,
) {
  (pack, marks) = after_rally(0, belly: 0, seed: seed)
  :away(carried, babysitter) = pack.council.stage else panic("the pack stayed")
  expect marks.sneezes.count(sneeze => sneeze.is_vote) == carried.voters.size
  expect marks.rings.is_empty() and babysitter != 0
}

test "a full pack withholds its votes, and the rally leaves a ring" {
  (pack, marks) = after_rally(0, belly: 20, seed: 1)
  expect pack.council.stage is :resting
  expect marks.rings.map(ring => (ring.votes, ring.threshold)) == [(1, 3)]
}

fn wins(proposer: DogId) -> Int {
  results = List.filled_by(40, seed => after_rally(proposer, belly: 6, seed: u32(seed)).0)
  results.count(pack => pack.council.stage is :away(_, _))
}

test "a pack that's in two minds follows its alpha more often than a yearling" {
  expect wins(0) > wins(8) + 15
}
