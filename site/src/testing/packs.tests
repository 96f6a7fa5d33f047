// Makes a pack that has no world around it. To fill its bellies or send it out, see sim/pack.tests.
import shading { Vec2, vec2 }
import ../sim/den { Den }
import ../sim/dice { Dice }
import ../sim/pack { Pack }
import ../sim/sky { Sky }

pub const dawn = Sky.at(10.0)
pub const noon = Sky.at(70.0)

// Its dogs are all asleep, in the beds that they'd choose under this sky.
pub fn new_pack(sky: Sky, edit dice: Dice, den_at: Vec2 = vec2(250, 200)) -> Pack {
  Pack(Den(den_at, edit dice), sky, edit dice)
}
