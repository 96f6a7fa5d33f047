import math { tau }
import shading { direction, vec2 }
import test_tabs
import ../sim/marks { Ring }
import ../viewer { Viewer, is_dark, is_pale }

with test_tabs

test "a den has red earth, a dark burrow and a green tree" {
  set_time_limit(2m)
  var viewer = Viewer()
  den = viewer.world.packs
      .map(pack => pack.den)
      .first_where(den => viewer.can_see(den.burrow + vec2(0, 0.8)))
    else panic("every burrow is hidden")
  viewer.look_at(den.burrow)
  earth = viewer.color_over(den.burrow + vec2(0, 1.5))
  expect earth.r > earth.g + 30 and earth.g > earth.b
  expect is_dark(viewer.color_over(den.burrow))
  leaves = viewer.color_over(den.tree.at + vec2(0.9, 0), up: 5 * den.tree.scale)
  expect leaves.g > leaves.r
}

test "a sleeping dog has a dark ear at the front, and a white tip to its tail" {
  set_time_limit(2m)
  var viewer = Viewer()
  dogs = viewer.world.packs.flat_map(pack => pack.dogs)
  dog = dogs.first_where(
    dog => dog.alertness < 0.01 and dog.size > 1 and viewer.can_see(dog.body.at, dogs: 1)
  ) else panic("no dog is asleep by itself")
  viewer.look_at(dog.body.at)
  forward = vec2(dog.body.facing * dog.size, 0)
  expect is_dark(viewer.color_over(dog.body.at + forward * 0.63, up: 0.4 * dog.size))
  expect is_pale(viewer.color_over(dog.body.at - forward * 0.73, up: 0.09 * dog.size))
}

test "a vote is a white dandelion over the nose" {
  set_time_limit(2m)
  var viewer = Viewer()
  sneeze = viewer.world.marks.sneezes.first_where(
    sneeze => sneeze.is_vote and 0.6 < sneeze.age < 1.1
  ) else panic("nobody has just voted")
  viewer.look_at(sneeze.at)
  expect is_pale(
    viewer.color_over(sneeze.at + vec2(sneeze.facing * 0.8, 0), up: sneeze.height + 1.6)
  )
}

// Which of a ring's arcs are pale. A dog may be standing on one, so it looks at several places.
fn pale_arcs(viewer: Viewer, ring: Ring) -> List<Bool> {
  List.filled_by(ring.threshold.to_int_clamped(), arc => {
    turns = [F32(0.3), 0.4, 0.5, 0.6, 0.7].map(part => (F32(arc) + part) / ring.threshold - 0.25)
    turns.count(turn => is_pale(viewer.color_over(ring.at + direction(turn * tau) * ring.radius)))
      >= 3
  })
}

test "a rally's ring has a lit arc for each vote, and a dark one for each that's missing" {
  set_time_limit(2m)
  var viewer = Viewer()
  ring = viewer.world.open_rings().first_where(ring => ring.votes == 2 and ring.threshold == 4)
    else panic("no such rally")
  viewer.look_at(ring.at)
  expect pale_arcs(viewer, ring) == [true, true, false, false]
}

test "a failed rally leaves its ring in the dust" {
  set_time_limit(2m)
  var viewer = Viewer()
  ring = viewer.world.marks.rings.last_where(
    ring => ring.age < 25 and viewer.can_see(ring.at, dogs: 3)
  ) else panic("no such ring")
  viewer.look_at(ring.at)
  arcs = pale_arcs(viewer, ring)
  expect arcs == List.filled_by(arcs.size, arc => F32(arc) < ring.votes)
}
