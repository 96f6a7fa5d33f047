// Everything that lives on the plain. It knows nothing of the page or the GPU.
import ./den { Den }
import ./dice { Dice }
import ./pack { Pack }
import ./plain
import ./rest
import ./scenery { Landmark }
import ./sky { Sky }

pub type World {
  pub readonly packs: List<Pack>,
  pub readonly landmarks: List<Landmark>,
  pub readonly time: F64,
  dice: Dice,
}

pub fn World.new(seed: Int) -> World {
  var dice = Dice(seed)
  time = 12.0
  sites = plain.den_sites(edit dice)
  packs = sites.map(site => Pack(Den(site, edit dice), Sky.at(time), edit dice))
  landmarks = scenery.scatter(sites, edit dice) + packs.map(pack => pack.den.tree)
  World { packs, landmarks, time, dice }
}

pub fn World.sky(self) -> Sky { Sky.at(@time) }

pub fn World.step(edit self, seconds: F32) {
  @time += seconds
  sky = @sky()
  for edit pack in @packs {
    if pack.tick(seconds) {
      pack.feel(sky, edit @dice)
      for id in 0..pack.dogs.size { rest.think(edit pack, id, sky, edit @dice) }
    }

    for id in 0..pack.dogs.size { rest.move(edit pack, id, seconds) }
  }
}
