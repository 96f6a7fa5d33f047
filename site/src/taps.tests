import shading { Camera2d, vec2 }
import test_tabs { css, role, wait }
import ./art/figures { Figure }
import ./art/shapes { Window }
import ./session { Session }
import ./sim/dice { Dice }
import ./sim/sky { Sky }
import ./testing/tabs { drag, open_paused, tap }
import ./words

test "a tap on Sefu's nose tickles Sefu, though Kagiso's body is nearer" with test_tabs {
  set_time_limit(8m)
  tab = open_paused(1280, 800)
  tap(tab, 691.0, 406.0)
  expect tab.texts(role(:status)) == ["Sefu the yearling calls a rally, and needs 8 votes."]
}

test "a right click does nothing, and a left one tickles" with test_tabs {
  set_time_limit(8m)
  tab = open_paused(1280, 800)
  tab.right_click(css("canvas"))
  wait(70ms)
  expect tab.count(css(".remark")) == 0
  tap(tab, 640.0, 400.0)
  expect tab.texts(css(".remark")) == ["Farai the alpha calls a rally, and needs 3 votes."]
}

test "a finger that's interrupted does nothing, and one that lifts tickles" with test_tabs {
  set_time_limit(8m)
  tab = open_paused(1280, 800, has_touch: true)
  tab.finger_down(css("canvas"), 691.0, 406.0)
  tab.cancel_touch()
  wait(70ms)
  expect tab.count(css(".remark")) == 0
  tab.finger_down(css("canvas"), 691.0, 406.0)
  tab.finger_up()
  wait(70ms)
  expect tab.texts(css(".remark")) == ["Sefu the yearling calls a rally, and needs 8 votes."]
}

test "a tap or Enter on Amara's muzzle soothes her, and not Pili behind her" with test_tabs {
  set_time_limit(8m)
  for is_by_key in [false, true] {
    tab = open_paused(1280, 800)
    drag(tab, (300.0, 650.0), (945.0, 77.0))
    for _ in 0..2 { tab.click("Zoom in") }
    tab.press("4")
    if is_by_key {
      tab.press_in(css("canvas"), "enter")
      wait(70ms)
    } else {
      tap(tab, 640.0, 400.0)
    }

    expect tab.texts(role(:status)) == ["Amara settles down to sleep."]
    expect tab.texts(css("h2")) == ["Ebony Pan"]
    tap(tab, 580.0, 375.0)
    expect tab.texts(role(:status)) == ["Pili sleeps on."]
    tab.close()
  }
}

test "the viewer finds the dog that's under the pointer, and none in empty grass" {
  world = World(1)
  expect nearest_dog(world, world.packs[7].dogs[3].chest(), reach: 1)
    == DogAddress { pack: 7, dog: 3 }
  expect nearest_dog(world, vec2(-50, -50), reach: 1) is none
}

const fine_pixel: F32 = 0.004

fn opacity(figure: Figure, at: Vec2, sky: Sky) -> F32 {
  figure.color_at(at * slant, sky, fine_pixel).a
}

// The dogs that are painted over a place, in the order that the scene draws them. It's none at the
// soft edge of one, or where there may be a sleeper's Z, which has gone 2.5 seconds later.
fn painted_over(world: World, at: Vec2) -> List<DogAddress>? {
  spot = Window { camera: Camera2d { top_left: at * slant, size: Vec2.zero() }, pixel: fine_pixel }
  var found = List<DogAddress>()
  for figure in figures.in_window(world, spot) {
    :dog(dog) = figure else continue
    now = opacity(figure, at, world.sky())
    if now == 0 { continue }
    if now < 0.99 { return none }
    if dog.alertness <= 0.1 and opacity(figure, at, Sky.at(world.time + 2.5)) == 0 { return none }
    for k, pack in world.packs {
      if pack.dogs.find_where(one => one.seed == dog.seed and one.body.at == dog.at) is some(id) {
        found.push(DogAddress { pack: k, dog: id })
      }
    }
  }

  found
}

test "a tap reaches the front dog that's painted there, or else the nearest within reach" {
  set_time_limit(5m)
  var session = Session(), dice = Dice(1), overlaps = 0, misses = 0
  for count in 0..900 * 40 {
    // There are forty taps between steps, for a day.
    if count % 40 == 0 { session.step(0.2) }
    k = dice.roll(0, session.world.packs.size - 1)
    near = session.world.packs[k].dogs[dice.roll(0, session.world.packs[k].dogs.size - 1)].chest()
    at = near + dice.within(1.3) / slant
    painted = painted_over(session.world, at) else continue
    if painted.size > 1 { overlaps += 1 }
    if painted.is_empty() { misses += 1 }

    wanted = if painted.is_empty() { nearest_dog(session.world, at, 1) } else { painted.last() }
    remark = session.apply(
      if dice.chance(0.5) { :tickle(:place(at, 1)) } else { :soothe(:place(at, 1)) }
    ) else panic("a tap always gets a remark")
    if wanted is some(address) {
      expect remark.contains(words.dog_name(address)) and session.watched == address.pack
    } else {
      expect remark.starts_with("There's no ")
    }
  }

  expect overlaps > 200 and misses > 10_000
}
