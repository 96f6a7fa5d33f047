// Everything that lives on the plain. It knows nothing of the page or the GPU.
import ./den { Den }
import ./dice { Dice }
import ./pack { Pack }
import ./plain
import ./life
import ./marks { Marks }
import ./scenery { Landmark }
import ./sky { Sky }

pub type World {
  pub readonly packs: List<Pack>,
  pub readonly landmarks: List<Landmark>,
  pub readonly marks: Marks = Marks {},
  pub readonly time: F64,
  dice: Dice,
}

pub fn World.new(seed: Int) -> World {
  var dice = Dice(seed)
  time = 12.0
  sites = plain.den_sites(edit dice)
  packs = sites.map(site => Pack(Den(site, edit dice), Sky.at(time), edit dice))
  landmarks = scenery.scatter(sites, edit dice) + packs.map(pack => pack.den.tree)
  World { packs, landmarks, time, dice }
}

pub fn World.sky(self) -> Sky { Sky.at(@time) }

pub fn World.step(edit self, seconds: F32) {
  @time += seconds
  sky = @sky()
  @marks.fade(seconds)
  for edit pack in @packs { life.step(edit pack, sky, edit @marks, edit @dice, seconds) }
}
