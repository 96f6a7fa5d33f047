// One viewer's visit: the world, and what they're doing to it. It has no page in it.
import shading { Vec2 }
import ./sim/world { DogAddress, World }
import ./words

// `reach` is how near to `at` a dog has to be, in meters.
pub type Touch = tickle_near(at: Vec2, reach: F32) | pull_cloud(Vec2) | lead_herd(Vec2) | let_go

pub type Session { pub world: World }

pub fn Session.new() -> Session { Session { world: World(1) } }

// Returns what there is to say about it, if anything.
pub fn Session.apply(edit self, touch: Touch) -> Text? {
  match touch {
    :tickle_near(at, reach) => return @tickle(try @world.dog_near(at, reach))
    :pull_cloud(to) => @world.pull_cloud(to)
    :lead_herd(to) => @world.lead_herd(to)
    :let_go => @world.let_go()
  }

  none
}

fn Session.tickle(edit self, address: DogAddress) -> Text {
  outcome = @world.tickle(address)
  words.remark(@world.packs[address.pack], address, outcome)
}
