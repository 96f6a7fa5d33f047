// Which part of the plain is on the screen. Positions on the screen are in CSS pixels.
import shading { Camera2d, Vec2, vec2 }
import extra/gestures { Motion }
import extra/zoomable/zoom { Extent, Zoom }
import ./sim/plain { slant }

pub const closest = 24.0
const opening_scale = 8.0

pub type Camera { pub readonly zoom: Zoom, pub readonly screen: Vec2 = vec2(1280, 800) }

pub fn Camera.new(at: Vec2) -> Camera {
  Camera { zoom: Zoom(opening_scale, at.x / plain.size.x, at.y / plain.size.y) }
}

pub fn Camera.resize(edit self, width: F64, height: F64) {
  screen = vec2(F32(max(width, 1.0)), F32(max(height, 1.0)))
  if screen == @screen { return }
  @screen = screen

  // A screen of another shape may reach past the plain's edge, and any motion brings it back.
  @zoom_by(1.0)
}

// At a scale of 1 the plain just covers the screen, so its edges never show.
fn Camera.extents(self) -> (Extent, Extent) {
  picture = plain.size * slant
  covering = picture * max(@screen.x / picture.x, @screen.y / picture.y)
  (Extent(@screen.x, covering.x), Extent(@screen.y, covering.y))
}

pub fn Camera.follow(edit self, motion: Motion) {
  (across, down) = @extents()
  @zoom.follow(motion, across, down, closest)
}

// Zooms about the middle of the screen.
pub fn Camera.zoom_by(edit self, scale: F64) {
  @follow(Motion { x: @screen.x / 2, y: @screen.y / 2, scale })
}

pub fn Camera.place_under(self, x: F64, y: F64) -> Vec2 {
  (across, down) = @extents()
  east = zoom.point_at(x, @zoom.x, @zoom.scale, across)
  south = zoom.point_at(y, @zoom.y, @zoom.scale, down)
  vec2(F32(east), F32(south)) * plain.size
}

pub fn Camera.pixel_of(self, at: Vec2) -> Vec2 {
  view = @view()
  (at * slant - view.top_left) / view.size * @screen
}

pub fn Camera.shows(self, at: Vec2) -> Bool {
  pixel = @pixel_of(at)
  0 <= pixel.x <= @screen.x and 0 <= pixel.y <= @screen.y
}

// Moves part of the way toward having a place in the middle.
pub fn Camera.glide_to(edit self, at: Vec2, seconds: F32) {
  middle = @screen / 2
  way = (middle - @pixel_of(at)) * min(seconds * 2.5, 1)
  @follow(Motion { x: middle.x + way.x, y: middle.y + way.y, dx: way.x, dy: way.y })
}

pub fn Camera.middle(self) -> Vec2 { @place_under(@screen.x / 2, @screen.y / 2) }

// The part of the picture to draw.
pub fn Camera.view(self) -> Camera2d {
  top_left = @place_under(0.0, 0.0) * slant
  Camera2d { top_left, size: @place_under(@screen.x, @screen.y) * slant - top_left }
}
