// One viewer's visit: the world, their notebook, the pack that they're watching, and what they do.
import shading { Camera2d, Vec2 }
import ./art/clouds
import ./camera { Camera }
import ./notebook/notebook { Notebook }
import ./report { DogTag, PackReport }
import ./rules/council { DogId }
import ./sim/world { DogAddress, World }
import ./words
import ./sim/rally

// `reach` is how near to `at` a dog has to be, in meters. A touch waits for the next frame, when
// another pack may be watched, so `tickle` says which pack it means. `take_hold` is where a press
// began, with the part of the picture that was then on the screen.
pub type Touch =
  | tickle_near(at: Vec2, reach: F32)
  | tickle(DogAddress)
  | take_hold(at: Vec2, seen: Camera2d)
  | pull_cloud(Vec2)
  | lead_herd(Vec2)
  | let_go
  | find_rally

const seed = 121

// With this luck, the first pack calls a rally moments after the viewer arrives.
const luck = 64

pub type Session {
  pub world: World,
  pub readonly notebook: Notebook,
  pub readonly watched: Size = 0,
}

pub fn Session.new() -> Session {
  world = World(seed, luck: luck)
  Session { notebook: Notebook(world.packs.size), world }
}

pub fn Session.step(edit self, seconds: F32) {
  events = @world.step(seconds)
  @notebook.watch(@world, events)
}

// Returns what there is to say about it, if anything.
pub fn Session.apply(edit self, touch: Touch) -> Text? {
  match touch {
    :tickle_near(at, reach) =>
      return @tickle(@world.dog_near(at, reach) else return "There's no nose there to tickle.")
    :tickle(address) => return @tickle(address)
    :take_hold(at, seen) =>
      @world.take_hold(at, pressed_cloud: clouds.top_over(@world.clouds, at, seen))
    :pull_cloud(to) => @world.pull_cloud(to)
    :lead_herd(to) => @world.lead_herd(to)
    :let_go => @world.let_go()
    :find_rally => return @find_rally()
  }

  // What the viewer has just taken may be at a den already, and gone again after one step.
  @notebook.note_shade_and_prey(@world)
  none
}

fn Session.tickle(edit self, address: DogAddress) -> Text {
  @watched = address.pack
  @notebook.note_tickle(@world, address)
  outcome = @world.tickle(address)
  words.remark(@world.packs[address.pack], address, outcome)
}

// Turns to the nearest other pack whose rally has most of its time still to run.
fn Session.find_rally(edit self) -> Text? {
  here = @world.packs[@watched].den.at
  fresh = @pack_numbers().filter(k => k != @watched and rally.has_just_begun(@world.packs[k]))
  @watched = fresh.min_by(k => (@world.packs[k].den.at - here).length())
    else return "No rally is starting just now. A tickle might help."
  none
}

// Once the watched pack is out of sight, the viewer's attention goes to the den in the middle.
pub fn Session.look_through(edit self, camera: Camera) {
  pack = @world.packs[@watched]
  if camera.shows(pack.den.at) or camera.shows(@focus()) { return }
  if pack.dogs.any(dog => camera.shows(dog.chest())) { return }
  middle = camera.middle()
  @watched = @pack_numbers().min_by(k => (@world.packs[k].den.at - middle).length()) else @watched
}

fn Session.pack_numbers(self) -> List<Size> { List.filled_by(@world.packs.size, k => k) }

// Where a camera should look to follow the watched pack.
pub fn Session.focus(self) -> Vec2 {
  pack = @world.packs[@watched]
  pack.hunt?.front else pack.den.at
}

pub fn Session.report(self) -> PackReport { PackReport.of(@world.packs[@watched], @watched) }

pub fn Session.dog_tags(self, is_picked: fn(DogId) -> Bool) -> List<DogTag> {
  report.dog_tags(@world.packs[@watched], @watched, is_picked)
}
