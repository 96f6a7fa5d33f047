// Everything that lives on the plain. It knows nothing of the page or the GPU.
import ./den { Den }
import ./dice { Dice }
import ./plain
import ./scenery { Landmark }
import ./sky { Sky }

pub type World {
  pub readonly dens: List<Den>,
  pub readonly landmarks: List<Landmark>,
  pub readonly time: F64 = 12.0,
}

pub fn World.new(seed: Int) -> World {
  var dice = Dice(seed)
  sites = plain.den_sites(edit dice)
  dens = sites.map(site => Den(site, edit dice))
  World { dens, landmarks: scenery.scatter(sites, edit dice) + dens.map(den => den.tree) }
}

pub fn World.sky(self) -> Sky { Sky.at(@time) }

pub fn World.step(edit self, seconds: F32) { @time += seconds }
