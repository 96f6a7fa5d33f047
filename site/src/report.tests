import ./sim/den { Den }
import ./sim/dice { Dice }
import ./sim/marks { Marks }
import ./sim/rally
import ./sim/sky { Sky }
import ./sim/tickle { tickle }

test "a report follows a rally from its proposal to its failure" {
  var dice = Dice(1), marks = Marks {}
  var pack = Pack(Den(vec2(250, 200), edit dice), Sky.at(10.0), edit dice)
  expect PackReport.of(pack, 0).news == "Resting, with {pack.dogs.size} of {pack.dogs.size} asleep."

  for id in [2, 2, 0, 0, 1] { _ = tickle(edit pack, id, edit marks, edit dice) }
  pack.dogs[1].mood.hunger = 0.7
  pack.dogs[1].mood.heat = 0.9
  open = PackReport.of(pack, 0)
  expect open.news == "Kagiso the elder proposes a hunt."
  expect open.tally == Tally { votes: 2, threshold: 4 } and open.shares is none
  expect open.dogs[..4].map(dog => dog.doing) == [:voted, :too_hot, :voted, :asleep]
  expect open.dogs[1].heat == 90

  expect not rally.close(edit pack, edit marks)
  closed = PackReport.of(pack, 0)
  expect closed.news == "Too few sneezed, so nobody goes." and closed.tally is none
}
