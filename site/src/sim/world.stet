// Everything that lives on the plain. It knows nothing of the page or the GPU.
import shading { Vec2 }
import ./den { Den }
import ./dice { Dice }
import ./event { Event, is_told }
import ./pack { Pack }
import ./plain
import ./life
import ./marks { Marks, Ring }
import ./rally
import ./scenery { Landmark }
import ./sky { Sky }
import ./herd { Herd }
import ./weather { Cloud, Weather }
import ../rules/council { DogId, Soothing }
import ./tickle { Outcome }

// The viewer arrives just after sunrise, when the packs have been up for a while.
const opening_time = 8.0
const prelude_steps = 280

const herd_count = 110
const cloud_count = 36

pub data DogAddress { pack: Size, dog: DogId }

// `held_cloud` and `held_herd` are the ones that the viewer is dragging.
pub type World {
  pub readonly packs: List<Pack>,
  pub readonly herds: List<Herd>,
  pub readonly clouds: List<Cloud>,
  pub readonly landmarks: List<Landmark>,
  pub readonly marks: Marks = Marks {},
  pub readonly time: F64,
  held_cloud: Size? = none,
  held_herd: Size? = none,
  den_sites: List<Vec2>,
  dice: Dice,
}

// `seed` lays out the plain and its clouds, and `luck` decides what then happens there.
pub fn World.new(seed: u32, luck: u32 = 0) -> World {
  var dice = Dice(seed)
  time = opening_time - F64(prelude_steps) * 0.2
  sites = plain.den_sites(edit dice)
  packs = sites.map(site => Pack(Den(site, edit dice), Sky.at(time), edit dice))
  landmarks = scenery.scatter(sites, edit dice) + packs.map(pack => pack.den.tree)
  herds = List.filled_by(herd_count, _ => Herd(plain.anywhere(edit dice), edit dice))
  clouds = List.filled_by(cloud_count, _ => Cloud(edit dice))
  var world = World { packs, herds, clouds, landmarks, time, den_sites: sites, dice: Dice(luck) }
  for _ in 0..prelude_steps { _ = world.step(0.2) }
  world
}

pub fn World.sky(self) -> Sky { Sky.at(@time) }

// The rings of the rallies that are going on now.
pub fn World.open_rings(self) -> List<Ring> {
  @packs.filter_map(pack => if pack.council.stage is :rallying(open) {
    rally.ring(pack, open)
  } else {
    none
  })
}

// Returns what happened to each pack, if anything.
pub fn World.step(edit self, seconds: F32) -> List<Event?> {
  claim result.size == @packs.size == old @packs.size
  claim every k, event in result { is_told(event, (old @packs)[k], @packs[k]) }

  @time += seconds
  @marks.fade(seconds)
  for edit cloud in @clouds { cloud.step(seconds) }
  for edit herd in @herds { herd.step(@den_sites, edit @dice, seconds) }

  weather = Weather { sky: @sky(), clouds: @clouds }
  var events = List<Event?>()
  for edit pack in @packs {
    events.push(life.step(edit pack, weather, edit @herds, edit @marks, edit @dice, seconds))
  }

  events
}

// ## What the viewer can do

pub fn World.tickle(edit self, address: DogAddress) -> Outcome {
  claim not @packs[address.pack].is_asleep(address.dog)
  claim before Pack.rouse(_, woken) { woken == address.dog }

  tickle.tickle(edit @packs[address.pack], address.dog, edit @marks, edit @dice)
}

pub fn World.soothe(edit self, address: DogAddress) -> Soothing {
  @packs[address.pack].soothe(address.dog)
}

// A press takes hold of the cloud that it's on, or else of the one whose shadow is nearest, and
// of the nearest herd that isn't running for its life. The viewer's tool says which of them moves.
pub fn World.take_hold(edit self, at: Vec2, pressed_cloud: Size? = none) {
  @held_cloud = if pressed_cloud is none { weather.nearest(@clouds, at) } else { pressed_cloud }
  @held_herd = herd.nearest(@herds, at, herd => herd.fright == 0)
}

// The shadow of the cloud that's held comes to this place.
pub fn World.pull_cloud(edit self, to: Vec2) {
  k = @held_cloud else return
  @clouds[k].pull_to(plain.inside(to))
}

pub fn World.lead_herd(edit self, to: Vec2) {
  k = @held_herd else return
  @herds[k].lead_to(plain.inside(to))
}

pub fn World.let_go(edit self) { (@held_cloud, @held_herd) = (none, none) }
