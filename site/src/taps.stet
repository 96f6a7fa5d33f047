// Which dog a tap reaches.
import shading { Vec2 }
import ./art/dogs { DogFigure }
import ./art/figures
import ./sim/plain { slant }
import ./sim/world { DogAddress, World }

// A tile gives its dog's whole address, since a touch waits for the next frame, when another pack
// may be watched. On the plain, `reach` is in meters.
pub type Aim = tile(DogAddress) | place(at: Vec2, reach: F32)

// A tap on the plain picks the dog that's drawn there, or else the nearest one within reach.
pub fn Aim.pick_dog(self, world: World) -> DogAddress? {
  match self {
    :tile(address) => address
    :place(at, reach) => front_dog_over(world, at) else nearest_dog(world, at, reach)
  }
}

// As in `figures.in_window`, the front dog is the southmost, or the later of two that are level.
fn front_dog_over(world: World, at: Vec2) -> DogAddress? {
  var found: DogAddress? = none, southmost = -F32.infinity()
  for k, pack in world.packs {
    for id, dog in pack.dogs {
      if dog.body.at.y >= southmost
          and figures.is_over(DogFigure.of(pack, id), at * slant, world.sky()) {
        (found, southmost) = (DogAddress { pack: k, dog: id }, dog.body.at.y)
      }
    }
  }

  found
}

// It goes by how near each dog's middle looks.
fn nearest_dog(world: World, at: Vec2, reach: F32) -> DogAddress? {
  var found: DogAddress? = none, least = reach
  for k, pack in world.packs {
    for id, dog in pack.dogs {
      distance = ((dog.chest() - at) * slant).length()
      if distance < least { (found, least) = (DogAddress { pack: k, dog: id }, distance) }
    }
  }

  found
}
