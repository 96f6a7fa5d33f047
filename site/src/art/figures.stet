// Whatever stands up from the plain. They share one list, so that nearer ones can be drawn in
// front.
import shading { Quad, Rgba, Vec2, smoothstep }
import ../sim/plain { slant }
import ../sim/scenery { Landmark }
import ../sim/sky { Sky }
import ../sim/world { DogAddress, World }
import ./dogs { DogFigure }
import ./landmarks
import ./shadows { Shadow }
import ./shapes { Window, above }
import ./antelope { AntelopeFigure }
import ../sim/hunt { kill_seconds }
import ./light
import ./ground

pub type Figure = landmark(Landmark) | dog(DogFigure) | antelope(AntelopeFigure)

// The ones that may be on the screen, from north to south.
pub fn in_window(world: World, window: Window) -> List<Figure> {
  var figures = List<Figure>()
  for landmark in world.landmarks {
    if window.shows(landmark.at, 9) { figures.push(:landmark(landmark)) }
  }

  for pack in world.packs {
    for id, dog in pack.dogs {
      if window.shows(dog.body.at, 2.5) { figures.push(:dog(DogFigure.of(pack, id))) }
    }

    if pack.hunt is some(hunt) and hunt.phase is :killing(prey) {
      figures.push(
        :antelope(AntelopeFigure.of(prey.antelope, stance: smoothstep(kill_seconds, 0.5, hunt.age)))
      )
    }
  }

  for herd in world.herds {
    for one in herd.antelope {
      if window.shows(one.body.at, 3.5) { figures.push(:antelope(AntelopeFigure.of(one))) }
    }

    if herd.lead is some(lead) {
      scale = lead.grass_scale()
      figures.push(:landmark(Landmark { kind: :sweet_grass, at: lead.to, scale, seed: 0 }))
    }
  }

  figures.sort_by(figure => figure.at().y)
  figures
}

// The front dog of those that are drawn over a place on the plain. As in `in_window`, that's the
// southmost, or the later of two that are level.
pub fn top_dog_over(world: World, at: Vec2) -> DogAddress? {
  var found: DogAddress? = none, southmost = -F32.infinity()
  for k, pack in world.packs {
    for id, dog in pack.dogs {
      if dog.body.at.y >= southmost and is_over(DogFigure.of(pack, id), at * slant, world.sky()) {
        (found, southmost) = (DogAddress { pack: k, dog: id }, dog.body.at.y)
      }
    }
  }

  found
}

// It asks the shader, with a pixel so small that the dog's edge is sharp.
fn is_over(dog: DogFigure, point: Vec2, sky: Sky) -> Bool {
  quad = dog.quad()
  from_center = (point - quad.center).abs()
  from_center.x <= quad.across.x
    and from_center.y <= quad.down.y
    and finish(dog.body_color(point, sky.seconds, 0.001), dog.at, point, sky).a >= 0.5
}

fn Figure.at(self) -> Vec2 {
  match self {
    :landmark(landmark) => landmark.at
    :dog(dog) => dog.at
    :antelope(antelope) => antelope.at
  }
}

pub fn Figure.shadow(self, sky: Sky) -> Shadow {
  match self {
    :landmark(landmark) => Shadow { at: landmark.shadow_at(sky), radius: landmark.shadow_radius() }
    :dog(dog) => Shadow.under(dog.at, dog.size * 0.75)
    :antelope(antelope) => Shadow.under(antelope.at, antelope.size * 0.8)
  }
}

pub fn Figure.quad(self) -> Quad {
  match self {
    :landmark(landmark) => landmarks.quad(landmark)
    :dog(dog) => dog.quad()
    :antelope(antelope) => antelope.quad()
  }
}

pub fn Figure.color_at(self, point: Vec2, sky: Sky, pixel: F32) -> Rgba {
  match self {
    :landmark(landmark) => landmarks.color_at(landmark, point, sky, pixel)
    :dog(dog) => finish(dog.color_at(point, sky.seconds, pixel), dog.at, point, sky)
    :antelope(antelope) => finish(antelope.color_at(point, pixel), antelope.at, point, sky)
  }
}

// An animal that's fording the river is hidden up to the waterline.
fn finish(color: Rgba, at: Vec2, point: Vec2, sky: Sky) -> Rgba {
  depth = ground.water_depth(at)
  showing = if depth > 0 { smoothstep(depth - 0.15, depth, above(at, point).y) } else { 1 }
  light.picked_out(color, at, sky) * showing
}
