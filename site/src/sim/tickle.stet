// A tickled dog always sneezes, whatever it thinks of hunting. The council still has the last word.
import ../rules/council { DogId, Ruling }
import ./dice { Dice }
import ./marks { Marks }
import ./pack { Pack }
import ./rally

pub type Outcome = proposed | sneezed(Ruling)

pub fn tickle(edit pack: Pack, id: DogId, edit marks: Marks, edit dice: Dice) -> Outcome {
  claim if old pack.is_pup(id) { identical(pack.timing, old pack.timing) }
  claim if not old pack.is_pup(id)
      and (old pack.is_asleep(id) or result is :proposed | :sneezed(:counted))
      and pack.council.stage is :rallying(open)
      and open.voters.size < open.threshold {
    pack.timing.rally_left >= 4
  }

  if rally.propose(edit pack, id, edit marks, edit dice) { return :proposed }

  // A sleeper is woken by its own sneeze, too late for that one to count.
  ruling = rally.sneeze(edit pack, id, edit marks)
  pack.rouse(id)

  // A rally doesn't wait after a pup's tickle, which the notebook counts as no touch.
  if ruling is :counted | :asleep
      and not pack.is_pup(id)
      and pack.council.stage is :rallying(open)
      and open.voters.size < open.threshold {
    pack.timing.give_grace()
  }

  :sneezed(ruling)
}
