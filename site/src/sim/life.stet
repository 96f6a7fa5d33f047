// A pack's round of resting, rallying and hunting. Its council says which it's doing.
import ./dice { Dice }
import ./marks { Marks }
import ./pack { Pack }
import ./rally
import ./rest
import ./sky { Sky }

pub fn step(edit pack: Pack, sky: Sky, edit marks: Marks, edit dice: Dice, seconds: F32) {
  pack.countdown -= seconds
  if pack.tick(seconds) { think(edit pack, sky, edit marks, edit dice) }
  for id in 0..pack.dogs.size {
    pack.dogs[id].since_sneeze += seconds
    if pack.council.stage is :rallying(_) {
      rally.move(edit pack, id, sky.seconds, seconds)
    } else {
      rest.move(edit pack, id, seconds)
    }
  }

  if pack.council.stage is not :resting { pack.jostle(seconds) }
}

fn think(edit pack: Pack, sky: Sky, edit marks: Marks, edit dice: Dice) {
  pack.feel(sky, edit dice)
  match pack.council.stage {
    :resting => for id in 0..pack.dogs.size {
      rest.think(edit pack, id, sky, edit dice)
      rally.consider_proposing(edit pack, id, edit marks, edit dice)
    }
    :rallying(_) => {
      for id in 0..pack.dogs.size { rally.think(edit pack, id, edit marks, edit dice) }
      if pack.countdown <= 0 { _ = rally.close(edit pack, edit marks) }
    }
    :away(_, _) => pack.council.come_home()
  }
}
