// These run a figure's shader on the CPU, so they don't need the seeded world to offer a subject.
import shading { vec2 }
import ../sim/body { Body }
import ../sim/dice { Dice }
import ../sim/herd { Antelope }
import ../sim/plain { slant }
import ../testing/packs { new_pack, noon }

const dry_land = vec2(250, 300)

data Speck { height: F32, color: Rgba }

// The solid parts of a figure, sampled every two centimeters.
fn specks(figure: Figure) -> List<Speck> {
  var found = List<Speck>()
  for row in 0..160 {
    for column in -80..80 {
      point = figure.at() * slant + vec2(F32(column), F32(-row)) * 0.02
      color = figure.color_at(point, noon, 0.02)
      if color.a > 0.9 { found.push(Speck { height: F32(row) * 0.02, color }) }
    }
  }

  found
}

fn lowest(figure: Figure) -> F32 { specks(figure).first()?.height else panic("nothing shows") }

fn highest(figure: Figure) -> F32 { specks(figure).last()?.height else panic("nothing shows") }

fn standing_dog(at: Vec2, heat: F32 = 0) -> Figure { :dog(alpha_at(at, raised: 1, heat: heat)) }

fn alpha_at(at: Vec2, raised: F32, heat: F32 = 0) -> DogFigure {
  var dice = Dice(1)
  var pack = new_pack(noon, edit dice, den_at: at)
  edit dog = pack.dogs[0]
  (dog.body.at, dog.stance, dog.alertness, dog.mood.heat) = (at, raised, raised, heat)
  DogFigure.of(pack, 0)
}

fn antelope_at(at: Vec2, stance: F32 = 1) -> Figure {
  one = Antelope { body: Body { at }, slot: Vec2.zero(), size: 1, seed: 0.5 }
  :antelope(AntelopeFigure.of(one, stance: stance))
}

fn is_pink(speck: Speck) -> Bool { speck.color.r > 0.9 and speck.color.b > speck.color.g + 0.05 }

test "a hot dog pants, and a cool one doesn't" {
  expect specks(standing_dog(dry_land, heat: 0.9)).count(is_pink) > 10
  expect specks(standing_dog(dry_land)).count(is_pink) == 0
}

fn find_pool() -> Vec2 {
  List
      .filled_by(494 * 442, k => vec2(F32(k % 494), F32(k / 494)))
      .first_where(place => ground.water_depth(place) > 0.5)
    else panic("the river is dry")
}

test "the river hides the legs of an animal that's wading, and not its head" {
  pool = find_pool()
  for (wet, dry) in [
    (standing_dog(pool), standing_dog(dry_land)),
    (antelope_at(pool), antelope_at(dry_land)),
  ] {
    expect lowest(dry) < 0.05 and lowest(wet) > 0.4
    expect highest(wet).is_near(highest(dry), 0.03)
  }
}

test "an antelope sinks as it's pulled down, and then it's gone" {
  expect highest(antelope_at(dry_land, stance: 0.3)) < highest(antelope_at(dry_land)) - 0.4
  expect specks(antelope_at(dry_land, stance: 0)).is_empty()
}

// The heights of the points, every two centimeters, at which a tap is on this dog.
fn heights_to_tap(dog: DogFigure, sky: Sky) -> List<F32> {
  List
    .filled_by(160, row => F32(row) * 0.02)
    .filter(
      up => List
        .filled_by(160, column => dog.at * slant + vec2(F32(column - 80) * 0.02, -up))
        .any(point => is_over(dog, point, sky))
    )
}

test "a tap is on a dog from its feet to its ears, but not on legs that the river hides" {
  (dry, wet) = (alpha_at(dry_land, raised: 1), alpha_at(find_pool(), raised: 1))
  expect heights_to_tap(dry, noon)[0] < 0.05 and heights_to_tap(wet, noon)[0] > 0.4
  expect heights_to_tap(dry, noon).last()?.is_near(highest(:dog(dry)), 0.03) == true
}

test "a sleeper's Z is no part of it to tap" {
  // With this seed, the Z is halfway up at noon.
  sleeper = DogFigure { ..alpha_at(dry_land, raised: 0), seed: F32(0.25 / 7.0) }
  expect highest(:dog(sleeper)) > 1.2 and heights_to_tap(sleeper, noon).all(up => up < 0.8)
}
