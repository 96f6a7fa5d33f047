// Helps a test to find things in the page's picture.
import shading { Vec2, vec2 }
import test_tabs { BrowserTab, TestColor, css, wait }
import extra/gestures { Motion }
import ../art/ranks
import ../rules/council { Rank }
import ../camera { Camera, closest }
import ../sim/plain { slant }
import ../sim/world { World }
import ../session { Session }
import ./tabs { open_paused }

const width = 800.0
const height = 500.0

// The page is paused on its first frame. `world` and `camera` are twins of the page's own, and say
// where things should be.
pub data Viewer { tab: BrowserTab, world: World, camera: Camera }

pub fn Viewer.new() -> Viewer {
  var camera = Camera(plain.lookout)
  camera.resize(width, height)
  Viewer { tab: open_paused(800, 500), world: Session().world, camera }
}

// The pixel that's `up` meters above a place on the plain.
pub fn Viewer.pixel_of(self, at: Vec2, up: F32 = 0) -> Vec2 {
  view = @camera.view()
  (at * slant - vec2(0, up) - view.top_left) * (F32(height) / view.size.y)
}

pub fn Viewer.color_over(self, at: Vec2, up: F32 = 0) -> TestColor {
  pixel = @pixel_of(at, up: up)
  @tab.color_at(css("canvas"), pixel.x, pixel.y)
}

// Drags a place to the middle of the window, and zooms in on it.
pub fn Viewer.look_at(edit self, at: Vec2, scale: F64 = closest) {
  @zoom("Show all", 0.0)
  while @camera.zoom.scale < scale {
    @zoom("Zoom in", 2.0)
    for _ in 0..2 { @roam(@pixel_of(at), vec2(400, 250)) }
  }

  @draw()
}

pub fn Viewer.tap(self, at: Vec2) {
  pixel = @pixel_of(at).to_f64()
  tabs.tap(@tab, pixel.x, pixel.y)
}

// Lets the page's world run on, and pauses it again. The twin world stays as it was.
pub fn Viewer.play(self, time: Duration) {
  @tab.click("Pause")
  wait(time)
  @tab.click("Pause")
  @draw()
}

pub fn Viewer.show_all(edit self) {
  @zoom("Show all", 0.0)
  @draw()
}

// Drawing is slow in a test, so it's only turned on for a frame at a time.
pub fn Viewer.draw(self) {
  @tab.set_gpu_drawing(true)
  wait(70ms)
  @tab.set_gpu_drawing(false)
}

fn Viewer.zoom(edit self, button: Str, scale: F64) {
  @tab.click(button)
  @camera.zoom_by(scale)
}

// It goes as far as it can without leaving the middle of the window.
fn Viewer.roam(edit self, from: Vec2, to: Vec2) {
  way = (to - from).max(vec2(-380, -230)).min(vec2(380, 230)).map(part => part.round()).to_f64()
  if way.length() < 20.0 { return }
  (x, y) = (width / 2.0 + way.x, height / 2.0 + way.y)
  tabs.drag(@tab, (width / 2.0, height / 2.0), (x, y))
  @camera.follow(Motion { x, y, dx: way.x, dy: way.y })
}

// Whether a place is in full daylight, with no dandelions, treetops or shadows over it, and no more
// than so many animals. In the west it's still twilight, which changes every color.
pub fn Viewer.can_see(self, at: Vec2, animals: Size = 0) -> Bool {
  near = @world.packs.sum(pack => pack.dogs.count(dog => dog.body.is_near(at + vec2(0, 0.8), 1.7)))
    + @world.herds.sum(herd => herd.antelope.count(one => one.body.is_near(at + vec2(0, 2), 3)))
  near <= animals
    and @world.sky().sun_height(at) > 0.16
    and @world.clouds.all(cloud => (cloud.at - at).length() > cloud.radius * 1.3 + 2)
    and @world.marks.sneezes.all(sneeze => (sneeze.at + vec2(1, -4) - at).length() > 5.5)
    and @world.landmarks.all(
      landmark => (landmark.at - vec2(0, 7) - at).length() > 6
        and landmark.shade(at, @world.sky()) == 0
    )
}

// An empty place in the lower half of the opening view.
pub fn Viewer.open_ground(self) -> Vec2 {
  places = List.filled_by(60, k => plain.lookout + vec2(F32(k % 20) - 20, F32(12 - k / 20 * 4)))
  places.first_where(place => @can_see(place)) else panic("the view is crowded")
}

pub fn is_dark(color: TestColor) -> Bool { max(color.r, max(color.g, color.b)) < 90 }

// The earth and the grass have far less blue in them than this.
pub fn is_pale(color: TestColor) -> Bool { min(color.r, min(color.g, color.b)) > 165 }

pub fn is_red(color: TestColor) -> Bool { color.r > 180 and color.g < 70 }

pub fn is_color_of(rank: Rank, color: TestColor) -> Bool {
  hex = Int(ranks.color(rank) else return false)
  [color.r - (hex >> 16), color.g - ((hex >> 8) & 255), color.b - (hex & 255)].all(
    error => error.abs() < 20
  )
}

// Whether the rank that's named inside an element is this one, and has its color.
pub fn has_dot_of(tab: BrowserTab, selector: Str, rank: Rank) -> Bool {
  hex = ranks.color(rank) else return false
  style = tab.attribute(css("{selector} .rank i"), "style") else return false
  tab.texts(css("{selector} .rank")) == [rank.name]
    and style.contains("rgb({hex / 65536}, {hex / 256 % 256}, {hex % 256})")
}
