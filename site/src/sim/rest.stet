// What dogs do at the den when nothing is going on: they doze, wake and shift about.
import shading { saturate }
import ../rules/council { DogId }
import ./dice { Dice }
import ./pack { Pack }
import ./sky { Sky }
import ./timing { thought_seconds }

// The chances here are for each second.
pub fn think(edit pack: Pack, id: DogId, sky: Sky, edit dice: Dice) {
  energy = energy_of(pack, id) - sky.darkness(pack.den.at) * 0.3
  if pack.is_asleep(id) {
    if dice.chance((0.01 + saturate(energy - 0.2) * 0.2) * thought_seconds) { pack.wake(id) }

    return
  }

  if not pack.dogs[id].is_in_bed() { return }
  is_settled = pack.dogs[id].since_sneeze > 8
  fidgeting: F32 = if pack.is_pup(id) { 0.7 } else { 0.08 }
  if dice.chance(fidgeting * thought_seconds) {
    find_bed(edit pack, id, sky, edit dice)
  } else if is_settled and dice.chance((0.06 + saturate(0.45 - energy) * 0.5) * thought_seconds) {
    pack.doze(id)
  }
}

// Pups play whenever it's cool, and grown dogs stir when they want to hunt.
fn energy_of(pack: Pack, id: DogId) -> F32 {
  mood = pack.dogs[id].mood
  if pack.is_pup(id) { 0.5 - mood.heat * 0.6 } else { mood.eagerness() }
}

pub fn find_bed(edit pack: Pack, id: DogId, sky: Sky, edit dice: Dice) {
  pack.dogs[id].bed = pack.den.choose_bed(sky, pack.dogs.map(dog => dog.bed), edit dice)
}

pub fn move(edit pack: Pack, id: DogId, seconds: F32) {
  (is_asleep, speed) = (pack.is_asleep(id), if pack.is_pup(id) { F32(2.6) } else { 1.6 })
  edit dog = pack.dogs[id]
  if is_asleep or dog.is_in_bed() {
    dog.lie_down(not is_asleep, seconds)
  } else {
    dog.run_to(copy dog.bed, speed, seconds)
  }
}
