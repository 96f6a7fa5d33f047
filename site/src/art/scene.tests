import math { tau }
import shading { Vec2, direction, vec2 }
import test_tabs { TestColor }
import ../sim/marks { Ring }
import ../testing/viewer { Viewer, is_color_of, is_dark, is_pale, is_red }
import ../sim/weather { Cloud }

with test_tabs

test "a den has red earth, a dark burrow and a green tree" {
  set_time_limit(8m)
  var viewer = Viewer()
  rings = viewer.world.open_rings() + viewer.world.marks.rings
  den = viewer.world.packs
      .map(pack => pack.den)
      .first_where(
        den => viewer.can_see(den.burrow)
          and viewer.can_see(den.burrow + vec2(0, 1.5))
          and rings.all(ring => (ring.at - den.at).length() > 5)
      )
    else panic("every burrow is hidden")
  viewer.look_at(den.tree.at - vec2(0, 2))
  earth = viewer.color_over(den.burrow + vec2(0, 1.5))
  expect earth.r > earth.g + 30 and earth.g > earth.b
  expect is_dark(viewer.color_over(den.burrow))
  leaves = viewer.color_over(den.tree.at + vec2(0.9, 0), up: 5 * den.tree.scale)
  expect leaves.g > leaves.r
}

test "a sleeping dog has a dark ear at the front, and a white tip to its tail" {
  set_time_limit(8m)
  var viewer = Viewer()
  dogs = viewer.world.packs.flat_map(pack => pack.dogs)
  dog = dogs.first_where(
    dog => dog.alertness < 0.01 and dog.size > 1 and viewer.can_see(dog.body.at, animals: 1)
  ) else panic("no dog is asleep by itself")
  viewer.look_at(dog.body.at)
  forward = vec2(dog.body.facing * dog.size, 0)
  expect is_dark(viewer.color_over(dog.body.at + forward * 0.63, up: 0.4 * dog.size))
  expect is_pale(viewer.color_over(dog.body.at - forward * 0.73, up: 0.09 * dog.size))
}

test "a vote is a white dandelion over the nose" {
  set_time_limit(8m)
  var viewer = Viewer()
  sneeze = viewer.world.marks.sneezes.first_where(
    sneeze => sneeze.is_vote and 0.6 < sneeze.age < 1.1
  ) else panic("nobody has just voted")
  viewer.look_at(sneeze.at)
  expect is_pale(
    viewer.color_over(sneeze.at + vec2(sneeze.facing * 0.8, 0), up: sneeze.height + 1.6)
  )
}

// `arcs` is how far around the ring to go, clockwise from the top.
fn place_on(ring: Ring, arcs: F32) -> Vec2 {
  ring.at + direction((arcs / ring.threshold - 0.25) * tau) * ring.radius
}

// Which of a ring's arcs have a color. A dog may be standing on one, so it looks at several places.
fn arcs_where(viewer: Viewer, ring: Ring, is_match: fn(TestColor) -> Bool) -> List<Bool> {
  List.filled_by(ring.threshold.to_int_clamped(), arc => {
    places = [F32(0.3), 0.4, 0.5, 0.6, 0.7].map(part => place_on(ring, F32(arc) + part))
    places.count(place => is_match(viewer.color_over(place))) >= 3
  })
}

test "a rally's ring has a lit arc for each vote, and a dark one for each that's missing" {
  set_time_limit(8m)
  var viewer = Viewer()
  sneezes = viewer.world.marks.sneezes
  ring = viewer.world.open_rings()
      .filter(ring => 2 <= ring.votes < ring.threshold)
      .min_by(ring => sneezes.count(sneeze => (sneeze.at - ring.at).length() < 12))
    else panic("no such rally")
  viewer.look_at(ring.at)
  lit = arcs_where(viewer, ring, color => color.b > 125)
  expect lit == List.filled_by(lit.size, arc => F32(arc) < ring.votes)
}

test "a failed rally leaves a ring in its proposer's color, with its first arc and without its last" {
  set_time_limit(8m)
  var viewer = Viewer()
  ring = viewer.world.marks.rings.last_where(ring => viewer.can_see(place_on(ring, 0.5)))
    else panic("no such ring")
  viewer.look_at(ring.at)
  arcs = arcs_where(viewer, ring, color => is_color_of(ring.rank, color))
  expect arcs.first() == true and arcs.last() == false
}

test "at the opening zoom, a yearling's rally that got two votes leaves two arcs of its color" {
  set_time_limit(8m)
  var viewer = Viewer()
  ring = viewer.world.marks.rings.last_where(ring => ring.rank is :yearling and ring.votes == 2)
    else panic("no such ring")
  viewer.look_at(ring.at, scale: 8.0)
  expect arcs_where(viewer, ring, color => is_color_of(:yearling, color))
    == [true, true, false, false, false, false, false, false]
  expect not is_color_of(:yearling, viewer.color_over(place_on(ring, 1)))
}

test "an antelope has a russet back and a white belly" {
  set_time_limit(8m)
  var viewer = Viewer()
  one = viewer.world.herds
      .flat_map(herd => herd.antelope)
      .first_where(
        one => one.size == 1 and one.body.speed() < 0.1 and viewer.can_see(one.body.at, animals: 1)
      )
    else panic("no antelope is standing by itself")
  viewer.look_at(one.body.at)
  back = viewer.color_over(one.body.at, up: 1.2)
  expect back.r > 2 * back.g > 3 * back.b
  expect is_pale(viewer.color_over(one.body.at, up: 0.86))
}

test "a hunter carries red meat home" {
  set_time_limit(8m)
  var viewer = Viewer()
  pack = viewer.world.packs.first_where(pack => {
    leader = pack.dogs[pack.hunt?.hunters.first() else return false].body
    pack.larder.carried() > 70
      and leader.speed() > 5
      and leader.facing.abs() == 1
      and viewer.can_see(leader.at + vec2(leader.facing, 0), animals: 2)
  }) else panic("nobody is running home")

  leader = pack.dogs[pack.hunt?.hunters.first() else 0]
  viewer.look_at(leader.body.at)
  jaws = leader.body.at + vec2(leader.body.facing * leader.size * 0.92, 0)
  expect is_red(viewer.color_over(jaws, up: 0.66 * leader.size))
}

// Pale ground would pass for dust, so this looks at the same place again once the dust has gone.
test "hunters kick up pale dust, which settles" {
  set_time_limit(8m)
  var viewer = Viewer()
  puff = viewer.world.marks.dust.last_where(
    puff => 0.9 < puff.age < 1.2 and viewer.can_see(puff.at)
  ) else panic("there's no dust")
  viewer.look_at(puff.at)
  expect viewer.color_over(puff.at + vec2(0.3, 0), up: 0.6).b > 125
  viewer.play(4s)
  expect viewer.color_over(puff.at + vec2(0.3, 0), up: 0.6).b < 110
}

test "a morsel flies between a hunter and the dog that it feeds" {
  set_time_limit(8m)
  var viewer = Viewer()
  morsel = viewer.world.marks.morsels.first_where(morsel => morsel.age.is_near(0.2, 0.01))
    else panic("nobody is being fed")
  place = morsel.from.mix(morsel.to, 1.0 / 3.0)
  viewer.look_at(place)
  expect is_red(viewer.color_over(place, up: 1.9))
}

// Trees and dens are specks from far away, so this averages over several places around each cloud.
fn redness_around(viewer: Viewer, clouds: [Cloud], radii: F32) -> Int {
  places = clouds.flat_map(
    cloud => List.filled_by(5, k => cloud.at + direction(F32(k) * tau / 8) * (cloud.radius * radii))
  )
  places.sum(place => viewer.color_over(place).r) / places.size
}

test "from far away, a cloud is pale and the ground under it is darker than the ground nearby" {
  set_time_limit(8m)
  var viewer = Viewer()
  viewer.show_all()
  clouds = viewer.world.clouds
  inland = clouds.filter(cloud => (cloud.at - vec2(250, 220)).length() < 180)
  expect inland.all(cloud => is_pale(viewer.color_over(cloud.at, up: 14)))

  // One cloud may hide another's shadow, or shade the ground beside it.
  lone = inland.filter(cloud => clouds.count(other => (other.at - cloud.at).length() < 45) == 1)
  expect redness_around(viewer, lone, 0.5) < redness_around(viewer, lone, 1.6) - 15
}
