// The only source of meat. It's in a file of its own so that other code has to call `Carcass.new`,
// which routes.stet only lets `Herd.lose_one` do.
import ./dice { Dice }
import ./herd { Antelope, bolting_speed }

// A grown antelope is about this many mouthfuls.
const usual_mouthfuls: F32 = 135

// Neither it nor its herd can be copied, so no antelope is eaten twice.
pub unique type Carcass { pub readonly antelope: Antelope }

pub fn Carcass.new(antelope: Antelope) -> Carcass { Carcass { antelope } }

// It staggers on a little way as it's pulled down.
pub fn Carcass.stagger(edit self, seconds: F32) {
  edit body = @antelope.body
  body.head_for(body.at + body.velocity * 0.25, bolting_speed, seconds)
}

// Returns how many mouthfuls it came to.
pub fn Carcass.butcher(take self, edit dice: Dice) -> Size {
  (usual_mouthfuls * @antelope.size * dice.between(0.8, 1.2)).to_int_clamped(0, 999)
}
