// A tickled dog always sneezes, whatever it thinks of hunting. The council still has the last word.
import ../rules/council { DogId, Ruling }
import ./dice { Dice }
import ./marks { Marks }
import ./pack { Pack }
import ./rally

// A rally that's short of votes waits this long for the viewer to tickle another nose. It
// doesn't wait after a pup's, which the notebook counts as no touch.
const grace_seconds: F32 = 4

pub type Outcome = proposed | sneezed(Ruling)

pub fn tickle(edit pack: Pack, id: DogId, edit marks: Marks, edit dice: Dice) -> Outcome {
  claim if old pack.is_pup(id) { identical(pack.countdown, old pack.countdown) }
  claim if not old pack.is_pup(id)
      and (old pack.is_asleep(id) or result is :proposed | :sneezed(:counted))
      and pack.council.stage is :rallying(open)
      and open.voters.size < open.threshold {
    pack.countdown >= 4 or (old pack.countdown).is_nan()
  }

  if rally.propose(edit pack, id, edit marks, edit dice) { return :proposed }

  // A sleeper is woken by its own sneeze, too late for that one to count.
  ruling = rally.sneeze(edit pack, id, edit marks)
  pack.rouse(id)
  if ruling is :counted | :asleep
      and not pack.is_pup(id)
      and pack.council.stage is :rallying(open)
      and open.voters.size < open.threshold {
    pack.countdown = max(pack.countdown, grace_seconds)
  }

  :sneezed(ruling)
}
