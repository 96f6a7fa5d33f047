// The lie of the land. A place on the plain is measured in meters, east and south from its corner.
import shading { Vec2, cos, sin, sqrt, vec2 }
import ./dice { Dice }

const columns = 18
const rows = 16
const territory: F32 = 26

pub const size = vec2(F32(columns + 1) * territory, F32(rows + 1) * territory)

// Where the viewer starts, on the south bank of the river.
pub const lookout = vec2(365, 212)

// Roughly how far a place is from the middle of the sand river that winds across the plain.
pub fn from_river(at: Vec2) -> F32 {
  course = size.y * 0.36 + sin(at.x * 0.016 + 1.2) * 58 + sin(at.x * 0.047) * 16
  slope = cos(at.x * 0.016 + 1.2) * 0.928 + cos(at.x * 0.047) * 0.752
  (at.y - course).abs() / sqrt(1 + slope * slope)
}

// The dens are spread out like a rough honeycomb, and none is in the river.
pub fn den_sites(edit dice: Dice) -> List<Vec2> {
  var sites = List<Vec2>()
  for row in 0..rows {
    for column in 0..columns {
      cell = vec2(F32(column) + 0.75 + F32(row % 2) * 0.5, F32(row) + 1.2)
      site = cell * territory + dice.within(4.5)
      if from_river(site) > 13 { sites.push(site) }
    }
  }

  sites
}

// The nearest place that's a little way in from the edge.
pub fn inside(at: Vec2) -> Vec2 { at.max(vec2(6, 10)).min(size - 6) }
