// Which cloud the Shade tool fetches.
import shading { Vec2, vec2 }
import test_tabs { css, wait }
import ./art/clouds { CloudFigure }
import ./art/shapes { Window }
import ./camera { Camera }
import ./session { Session }
import ./sim/dice { Dice }
import ./sim/plain { slant }
import ./sim/sky { Sky }
import ./sim/weather { Cloud }
import ./sim/world { set_clouds }
import ./testing/tabs { drag, open_paused }
import ./testing/viewer { Viewer, is_pale }
import ./testing/visits { drag_tool }

test "the cloud that's dragged is the one that comes, slowly or in one jump" with test_tabs {
  set_time_limit(8m)
  for steps in [40, 1] {
    tab = open_paused(1280, 800)
    tab.click("Show all")
    tab.click("Shade")
    drag(tab, (873.0, 172.0), (700.0, 120.0), steps: steps)
    tab.click("Pause")
    wait(1s)
    tab.click("Pause")
    tab.set_gpu_drawing(true)
    wait(70ms)
    has_cloud = [(873.0, 172.0), (828.0, 151.0), (745.0, 126.0), (700.0, 84.0)].map(
      ((x, y)) => is_pale(tab.color_at(css("canvas"), x, y))
    )
    expect has_cloud == [false, true, true, true]
    tab.close()
  }
}

test "Enter takes hold of a cloud too, and brings it to the middle of the screen" with test_tabs {
  set_time_limit(8m)
  viewer = Viewer()
  viewer.draw()
  expect not is_pale(viewer.color_over(plain.lookout, up: 14))
  viewer.tab.click("Shade")
  viewer.tab.press_in(css("canvas"), "enter")
  viewer.play(2s)
  expect is_pale(viewer.color_over(plain.lookout, up: 14))
}

const middle = vec2(250, 220)

fn zoomed_to(scale: F64) -> Camera {
  var camera = Camera(middle)
  camera.zoom_by(0.0)
  camera.zoom_by(scale)
  camera
}

// The first cloud is drawn over the middle of the second's shadow, which is at `middle`.
const two_clouds: List<Cloud> = [
  Cloud { at: middle + vec2(0, 22.5), radius: 10, seed: 0.3 },
  Cloud { at: middle, radius: 10, seed: 0.6 },
]

// Expects that a drag from `middle` brings this cloud's shadow to a den, and leaves the other be.
fn expect_to_fetch(fetched: Size, camera: Camera) {
  var session = Session()
  den = copy session.world.packs[0].den.at
  for steps in [40, 1] {
    set_clouds(edit session.world, two_clouds)
    moves = List.filled_by(steps, k => middle.mix(den, F32(k + 1) / F32(steps)))
    drag_tool(edit session, middle, moves.map(to => :pull_cloud(to)), camera: camera)
    var drifting = copy two_clouds[1 - fetched]
    for _ in 0..20 {
      session.step(0.2)
      drifting.step(0.2)
    }

    expect (session.world.clouds[fetched].at - den).length() < 0.1
    expect session.world.clouds[1 - fetched] == drifting
  }
}

test "a press on a cloud fetches it, and not the one whose shadow it hides" {
  expect_to_fetch(0, zoomed_to(1.0))
}

test "once the clouds have faded out, the same press fetches the shadow" {
  expect_to_fetch(1, zoomed_to(12.0))
}

// Whether the shader paints a cloud over a place, at least half as solidly as it does from afar.
fn shows_over(cloud: Cloud, place: Vec2, camera: Camera) -> Bool {
  [here, from_afar] = [camera, zoomed_to(1.0)].map(each => {
    window = Window { camera: each.view(), pixel: 0.000001 }
    CloudFigure.of(cloud).color_at(place * slant, Sky.at(70.0), window).a
  }) else panic("there are two cameras")

  from_afar > 0.5 and here >= from_afar / 2
}

// Some of them have been moved, and are showing or fading for that reason.
fn crowded_sky(edit dice: Dice) -> List<Cloud> {
  List.filled_by(6, _ => Cloud {
    ..Cloud(edit dice),
    at: middle + vec2(0, 22) + dice.within(14),
    moored: max(dice.between(-4, 4), 0),
  })
}

test "a drag fetches the top cloud that shows where it began, or else the nearest shadow" {
  var session = Session(), dice = Dice(1), presses_by_layers = [0, 0, 0]
  for _ in 0..3000 {
    (sky, camera) = (crowded_sky(edit dice), zoomed_to(F64(dice.between(1, 8))))
    press = middle + dice.within(16)
    moves = List.filled_by(dice.roll(1, 3), _ => press + dice.within(60))
    set_clouds(edit session.world, sky)
    drag_tool(edit session, press, moves.map(to => :pull_cloud(to)), camera: camera)

    // Later clouds are drawn over earlier ones.
    layers = sky.filter(cloud => shows_over(cloud, press, camera))
    picked = layers.last() else sky.min_by(cloud => (cloud.at - press).length())
    pulled = session.world.clouds.filter(cloud => cloud.mooring != Vec2.zero())
    expect pulled.map(cloud => cloud.at) == [picked?.at else panic("the sky is empty")]
    expect pulled[0].mooring == moves.last()
    presses_by_layers[min(layers.size, 2)] += 1
  }

  expect presses_by_layers.all(count => count > 100)
}
