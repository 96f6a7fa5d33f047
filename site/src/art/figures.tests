// These run a figure's shader on the CPU, so they don't need the seeded world to offer a subject.
import shading { vec2 }
import ../sim/body { Body }
import ../sim/den { Den }
import ../sim/dice { Dice }
import ../sim/herd { Antelope }
import ../sim/pack { Pack }
import ../sim/plain { slant }

const noon = Sky.at(70.0)
const dry_land = vec2(250, 300)

data Speck { height: F32, color: Rgba }

// The solid parts of a figure, sampled every two centimeters.
fn specks(figure: Figure) -> List<Speck> {
  var found = List<Speck>()
  for row in 0..160 {
    for column in -80..80 {
      point = figure.at() * slant + vec2(F32(column), F32(-row)) * 0.02
      color = figure.color_at(point, noon, 0.02)
      if color.a > 0.9 { found.push(Speck { height: F32(row) * 0.02, color }) }
    }
  }

  found
}

fn lowest(figure: Figure) -> F32 { specks(figure).first()?.height else panic("nothing shows") }

fn highest(figure: Figure) -> F32 { specks(figure).last()?.height else panic("nothing shows") }

fn standing_dog(at: Vec2, heat: F32 = 0) -> Figure {
  var dice = Dice(1)
  var pack = Pack(Den(at, edit dice), noon, edit dice)
  edit dog = pack.dogs[0]
  (dog.body.at, dog.stance, dog.alertness, dog.mood.heat) = (at, 1, 1, heat)
  :dog(DogFigure.of(pack, 0))
}

fn antelope_at(at: Vec2, stance: F32 = 1) -> Figure {
  one = Antelope { body: Body { at }, slot: Vec2.zero(), size: 1, seed: 0.5 }
  :antelope(AntelopeFigure.of(one, stance: stance))
}

fn is_pink(speck: Speck) -> Bool { speck.color.r > 0.9 and speck.color.b > speck.color.g + 0.05 }

test "a hot dog pants, and a cool one doesn't" {
  expect specks(standing_dog(dry_land, heat: 0.9)).count(is_pink) > 10
  expect specks(standing_dog(dry_land)).count(is_pink) == 0
}

test "the river hides the legs of an animal that's wading, and not its head" {
  pool = List
      .filled_by(494 * 442, k => vec2(F32(k % 494), F32(k / 494)))
      .first_where(place => ground.water_depth(place) > 0.5)
    else panic("the river is dry")
  for (wet, dry) in [
    (standing_dog(pool), standing_dog(dry_land)),
    (antelope_at(pool), antelope_at(dry_land)),
  ] {
    expect lowest(dry) < 0.05 and lowest(wet) > 0.4
    expect highest(wet).is_near(highest(dry), 0.03)
  }
}

test "an antelope sinks as it's pulled down, and then it's gone" {
  expect highest(antelope_at(dry_land, stance: 0.3)) < highest(antelope_at(dry_land)) - 0.4
  expect specks(antelope_at(dry_land, stance: 0)).is_empty()
}
