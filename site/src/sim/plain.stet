// The lie of the land. A place on the plain is measured in meters, east and south from its corner.
import shading { Vec2, cos, noise, sin, smoothstep, sqrt, vec2 }
import ./dice { Dice }

pub const size = vec2(494, 442)

// The plain is seen at a slant, so a meter southward takes up less of the picture than a meter
// eastward or upward.
pub const slant = vec2(1, 0.62)

// Where the viewer starts, on the south bank of the river.
pub const lookout = vec2(368, 214)

// Roughly how far a place is from the middle of the sand river that winds across the plain.
pub fn from_river(at: Vec2) -> F32 {
  course = size.y * 0.36 + sin(at.x * 0.016 + 1.2) * 58 + sin(at.x * 0.047) * 16
  slope = cos(at.x * 0.016 + 1.2) * 0.928 + cos(at.x * 0.047) * 0.752
  (at.y - course).abs() / sqrt(1 + slope * slope)
}

// The first den is at the lookout. The rest crowd together in some parts, and leave others open.
pub fn den_sites(edit dice: Dice) -> List<Vec2> {
  var sites = List.filled(1, lookout)
  for _ in 0..5000 {
    site = vec2(dice.between(12, size.x - 12), dice.between(20, size.y - 12))
    room = 18.5 + smoothstep(0.45, 0.85, noise(site * 0.016)) * 20
    if from_river(site) > 14 and sites.all(other => (other - site).length_squared() > room * room) {
      sites.push(site)
    }
  }

  sites
}

pub fn anywhere(edit dice: Dice) -> Vec2 { vec2(dice.between(0, 1), dice.between(0, 1)) * size }

// The nearest place that's a little way in from the edge.
pub fn inside(at: Vec2) -> Vec2 { at.max(vec2(6, 10)).min(size - 6) }
