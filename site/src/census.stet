// What the page shows about the plain as a whole.
import shading { Vec2 }
import ./sim/sky { Period }
import ./sim/world { World }

// `period` and `celsius` are for the place that the viewer is looking at.
pub data Census { period: Period, celsius: Int, resting: Int, rallying: Int, away: Int }

pub fn Census.of(world: World, at: Vec2) -> Census {
  sky = world.sky()
  Census {
    period: sky.period(at),
    celsius: (19 + sky.sun_height(at) * 9 + sky.heat(at) * 10).round().to_int_clamped(),
    resting: world.packs.count(pack => pack.council.stage is :resting),
    rallying: world.packs.count(pack => pack.council.stage is :rallying(_)),
    away: world.packs.count(pack => pack.council.stage is :away(_, _)),
  }
}
