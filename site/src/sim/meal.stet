// The hunters stand in a circle at the den, and the dogs that stayed home crowd in to be fed.
import shading { direction }
import ../rules/council { DogId }
import ./dice { Dice }
import ./marks { Marks, Morsel }
import ./pack { Pack }

pub const circle_radius: F32 = 4

// A morsel is only ever shown for a mouthful that the larder has just moved.
pub fn think(edit pack: Pack, hunters: [DogId], edit marks: Marks, edit dice: Dice) {
  for hunter in hunters {
    if not dice.chance(0.45) { continue }
    fed = pack.serve(hunter) else continue
    if fed == hunter { continue }
    marks.morsels.push(Morsel { from: pack.dogs[hunter].nose(), to: pack.dogs[fed].nose() })
  }
}

pub fn beg(edit pack: Pack, id: DogId, time: F32, seconds: F32) {
  place = pack.den.at + direction(F32(id) * 1.7 + time * 0.5) * 1.5
  pack.dogs[id].run_to(place, 4, seconds)
}
