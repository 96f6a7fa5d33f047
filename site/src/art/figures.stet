// Whatever stands up from the plain. They share one list, so that nearer ones can be drawn in
// front.
import shading { Quad, Rgba, Vec2, smoothstep }
import ../sim/scenery { Landmark }
import ../sim/sky { Sky }
import ../sim/world { World }
import ./dogs { DogFigure }
import ./landmarks
import ./shadows { Shadow }
import ./shapes { Window, above }
import ./antelope { AntelopeFigure }
import ../sim/hunt { kill_seconds }
import ./light
import ./ground

pub type Figure = landmark(Landmark) | dog(DogFigure) | antelope(AntelopeFigure)

// The ones that may be on the screen, from north to south.
pub fn in_window(world: World, window: Window) -> List<Figure> {
  var figures = List<Figure>()
  for landmark in world.landmarks {
    if window.shows(landmark.at, 9) { figures.push(:landmark(landmark)) }
  }

  for pack in world.packs {
    for id, dog in pack.dogs {
      if window.shows(dog.body.at, 2.5) { figures.push(:dog(DogFigure.of(pack, id))) }
    }

    if pack.hunt is some(hunt) and hunt.phase is :killing(prey) {
      figures.push(
        :antelope(AntelopeFigure.of(prey.antelope, stance: smoothstep(kill_seconds, 0.5, hunt.age)))
      )
    }
  }

  for herd in world.herds {
    for one in herd.antelope {
      if window.shows(one.body.at, 3.5) { figures.push(:antelope(AntelopeFigure.of(one))) }
    }

    if herd.lead is some(lead) {
      scale = lead.grass_scale()
      figures.push(:landmark(Landmark { kind: :sweet_grass, at: lead.to, scale, seed: 0 }))
    }
  }

  figures.sort_by(figure => figure.at().y)
  figures
}

// Whether a dog is drawn over a point of the picture. It asks the shader, with a pixel so small
// that the dog's edge is sharp.
pub fn is_over(dog: DogFigure, point: Vec2, sky: Sky) -> Bool {
  quad = dog.quad()
  from_center = (point - quad.center).abs()
  from_center.x <= quad.across.x
    and from_center.y <= quad.down.y
    and hide_wading_legs(dog.body_color(point, sky.seconds, 0.001), dog.at, point).a >= 0.5
}

fn Figure.at(self) -> Vec2 {
  match self {
    :landmark(landmark) => landmark.at
    :dog(dog) => dog.at
    :antelope(antelope) => antelope.at
  }
}

pub fn Figure.shadow(self, sky: Sky) -> Shadow {
  match self {
    :landmark(landmark) => Shadow { at: landmark.shadow_at(sky), radius: landmark.shadow_radius() }
    :dog(dog) => Shadow.under(dog.at, dog.size * 0.75)
    :antelope(antelope) => Shadow.under(antelope.at, antelope.size * 0.8)
  }
}

pub fn Figure.quad(self) -> Quad {
  match self {
    :landmark(landmark) => landmarks.quad(landmark)
    :dog(dog) => dog.quad()
    :antelope(antelope) => antelope.quad()
  }
}

pub fn Figure.color_at(self, point: Vec2, sky: Sky, pixel: F32) -> Rgba {
  match self {
    :landmark(landmark) => landmarks.color_at(landmark, point, sky, pixel)
    :dog(dog) => {
      lit = light.picked_out(dog.color_at(point, sky.seconds, pixel), dog.at, sky)
      hide_wading_legs(lit, dog.at, point)
    }
    :antelope(antelope) => {
      lit = light.picked_out(antelope.color_at(point, pixel), antelope.at, sky)
      hide_wading_legs(lit, antelope.at, point)
    }
  }
}

// An animal that's fording the river is hidden up to the waterline.
fn hide_wading_legs(color: Rgba, at: Vec2, point: Vec2) -> Rgba {
  depth = ground.water_depth(at)
  showing = if depth > 0 { smoothstep(depth - 0.15, depth, above(at, point).y) } else { 1 }
  color * showing
}
