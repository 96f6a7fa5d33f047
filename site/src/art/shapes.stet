// What the shaders draw with. A shape is given by a point's distance from its edge, which is
// negative inside it.
import shading { Camera2d, Quad, Rgb, Rgba, Vec2, fract, saturate, vec2, vec3 }
import ../sim/plain { slant }

// The part of the picture that's on the screen. `pixel` is the width of one of its pixels.
pub data Window { camera: Camera2d, pixel: F32 }

// Whether anything within `reach` of this place on the plain may be on the screen.
pub fn Window.shows(self, at: Vec2, reach: F32) -> Bool {
  from_middle = (at * slant - @camera.top_left - @camera.size / 2).abs()
  from_middle.x < @camera.size.x / 2 + reach and from_middle.y < @camera.size.y / 2 + reach
}

// How much of a pixel a shape covers.
pub fn coverage(distance: F32, pixel: F32) -> F32 { saturate(0.5 - distance / pixel) }

pub fn disk(point: Vec2, center: Vec2, radius: F32) -> F32 { (point - center).length() - radius }

// This is only close to the true distance, but it's exact on the edge.
pub fn oval(point: Vec2, center: Vec2, radii: Vec2) -> F32 {
  scaled = (point - center) / radii
  (scaled.length() - 1) * max(scaled.length(), 0.001) / max((scaled / radii).length(), 0.001)
}

// A stroke with round ends, which tapers from one radius to the other.
pub fn limb(point: Vec2, from: Vec2, to: Vec2, from_radius: F32, to_radius: F32) -> F32 {
  along = saturate((point - from).dot(to - from) / max((to - from).length_squared(), 0.00001))
  (point - from.mix(to, along)).length() - from_radius - (to_radius - from_radius) * along
}

// Joins two shapes, and fills in the corner between them.
pub fn melt(a: F32, b: F32, softness: F32) -> F32 {
  overlap = saturate(1 - (a - b).abs() / softness)
  min(a, b) - overlap * overlap * softness / 4
}

// Lays a color over what's been painted so far. Both are premultiplied.
pub fn paint(below: Rgba, color: Rgb, amount: F32) -> Rgba { below.mix(color.opaque(), amount) }

// Paints a shape with a thin dark line around it, so that an animal stands out from the ground.
pub fn ink(below: Rgba, color: Rgb, distance: F32, pixel: F32) -> Rgba {
  paint(
    paint(below, color * 0.06, coverage(distance - 0.022, pixel)),
    color,
    coverage(distance, pixel),
  )
}

// A number from 0.0 to 1.0 that looks random. It's far cheaper on a GPU than shading's `random`.
pub fn hash(at: Vec2) -> F32 {
  mixed = (vec3(at.x, at.y, at.x) * 0.1031).map(fract)
  stirred = mixed + mixed.dot(vec3(mixed.y, mixed.z, mixed.x) + 33.33)
  fract((stirred.x + stirred.y) * stirred.z)
}

// A quad for something that stands at a place on the plain.
pub fn upright(at: Vec2, half_width: F32, height: F32) -> Quad {
  // It reaches a little below the ground, to leave room for round feet.
  Quad {
    center: at * slant - vec2(0, height * 0.45),
    across: vec2(half_width, 0),
    down: vec2(0, height * 0.55),
  }
}

// A quad for a circle that lies flat on the plain.
pub fn flat(at: Vec2, radius: F32) -> Quad {
  Quad { center: at * slant, across: vec2(radius, 0), down: vec2(0, radius * slant.y) }
}

// A point of the picture, measured rightward and upward from a place on the plain.
pub fn above(at: Vec2, point: Vec2) -> Vec2 { (point - at * slant) * vec2(1, -1) }
