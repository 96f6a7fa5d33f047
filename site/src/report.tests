import ./session { Session }
import ./sim/dice { Dice }
import ./sim/marks { Marks }
import ./sim/pack { set_bellies }
import ./sim/rally
import ./sim/tickle { tickle }
import ./testing/visits { run_for }
import ./testing/packs { dawn, new_pack }

test "a report follows a rally from its proposal to its failure" {
  var dice = Dice(1), marks = Marks {}
  var pack = new_pack(dawn, edit dice)
  expect PackReport.of(pack, 0).news == "Resting, with {pack.dogs.size} of {pack.dogs.size} asleep."

  for id in [2, 2, 0, 0, 1] { _ = tickle(edit pack, id, edit marks, edit dice) }
  pack.dogs[1].mood.hunger = 0.7
  pack.dogs[1].mood.heat = 0.9
  open = PackReport.of(pack, 0)
  expect open.news == "Kagiso the elder proposes a hunt."
  expect open.tally == Tally { votes: 2, threshold: 4 } and open.shares is none
  expect open.dogs[..4].map(dog => dog.doing) == [:voted, :too_hot, :voted, :asleep]
  expect open.dogs[1].heat == 90

  expect not rally.close(edit pack, edit marks)
  closed = PackReport.of(pack, 0)
  expect closed.news == "Too few sneezed, so nobody goes." and closed.tally is none
}

test "at the first dusk, four hungry dogs that are neither hot nor tired are just not keen" {
  var session = Session()
  run_for(edit session, 112)
  tiles = session.report().dogs
    .filter(dog => dog.doing.label.starts_with("not "))
    .map(
      dog => "{dog.name} {session.world.packs[0].larder.portions[dog.address.dog].belly} {dog.doing.label}"
    )
  expect tiles == ["Farai 8 not keen", "Kagiso 8 not keen", "Moyo 3 not keen", "Zuri 5 not keen"]
  expect session.report().dogs.any(dog => dog.name == "Vusi" and dog.doing.label == "keen to go")
}

// The tile of an adult that's awake in a resting pack, and has no zeal.
fn tile_with(belly: Size, heat: F32, fatigue: F32) -> Text {
  var dice = Dice(1)
  var pack = new_pack(dawn, edit dice)
  set_bellies(edit pack, belly)
  pack.wake(4)
  expect pack.council.members[4].rank is :adult
  edit mood = pack.dogs[4].mood
  (mood.hunger, mood.heat, mood.fatigue, mood.zeal) = (1 - F32(belly) / 10, heat, fatigue, 0)
  PackReport.of(pack, 0).dogs[4].doing.label
}

// The bars are in whole percent, so the last two are at 30% and tied.
test tile_with {
  10, 0.9, 0      => "not hungry"
  9, 0.4, 0.4     => "too hot"
  9, 0.1, 0.3     => "too tired"
  9, 0.29, 0.29   => "not keen"
  9, 0.296, 0     => "too hot"
  9, 0.398, 0.402 => "too hot"
}
