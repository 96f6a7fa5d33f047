// The viewer's hands: the tool that they hold, the camera, and the touches that the world hasn't
// felt yet.
import shading { Vec2 }
import extra/gestures { Motion }
import ./camera { Camera }
import ./session { Touch }
import ./sim/plain
import ./sim/world { DogAddress }
import ./taps { Aim }

pub table Tool | label: Str | hint: Str {
  tickle       | "Tickle"   | "Tap a dog to make it sneeze. Drag to roam, and scroll or pinch to zoom."
  shade        | "Shade"    | "Tap or drag to move a cloud. Shade matters most in the heat of noon."
  antelope     | "Antelope" | "Tap or drag to lead a herd past a den, and watch the dogs wake."
  soothe       | "Soothe"   | "Tap a dog to send it to sleep. Drag to roam."
}

// `speed` is the seconds that pass on the plain for each of the viewer's.
pub table Pace | speed: F32 {
  paused       | 0
  usual        | 1
  fast         | 4
}

// A finger is wider than a dog that's far away.
const reach_pixels = 26.0

pub var tool = Tool.tickle
pub var pace = Pace.usual
pub var camera = Camera(plain.lookout)
pub var is_following = false
pub var is_help_open = false
pub var is_notebook_open = false

// What pressing a dog's tile does.
pub live tile_tool = if @tool is :soothe { Tool.soothe } else { Tool.tickle }

var pointers = gestures.Pointers()
var is_pinching = false
var touches: List<Touch> = []

pub fn choose(chosen: Tool) { @tool = chosen }

// Choosing the same pace again goes back to the usual one.
pub fn toggle(chosen: Pace) {
  @pace = if @pace == chosen { :usual } else { chosen }
}

pub fn take_touches() -> List<Touch> { replace(edit @touches, []) }

pub fn fit(width: F64, height: F64) { @camera.resize(width, height) }

pub fn zoom_by(scale: F64) { @camera.zoom_by(scale) }

// Dragging the plain stops the camera from following a pack, but zooming doesn't.
pub fn roam(motion: Motion) {
  if motion.scale == 1.0 { @is_following = false }
  @camera.follow(motion)
}

pub fn toggle_following() { @is_following = not @is_following }

pub fn find_rally() {
  @touches.push(:find_rally)
  @is_following = true
}

pub fn show_help(is_open: Bool) { @is_help_open = is_open }

pub fn toggle_notebook() { @is_notebook_open = not @is_notebook_open }

pub fn glide_to(at: Vec2, seconds: F32) { @camera.glide_to(at, seconds) }

pub fn press_tile(address: DogAddress) {
  aim = Aim.tile(address)
  @touches.push(if @tile_tool is :soothe { :soothe(aim) } else { :tickle(aim) })
}

pub fn press(event: PointerEvent) {
  if event.button != 0 { return }
  @pointers.press(event)
  @is_pinching = @pointers.count() > 1
  take_hold(event.x, event.y)
}

// Two fingers never lift at the same instant, so a pinch lasts until both have gone. One finger
// roams with Tickle or Soothe, and otherwise drags the tool.
pub fn drag(event: PointerEvent) {
  motion = @pointers.move(event) else return
  if @is_pinching {
    @camera.follow(motion)
  } else if @tool is :tickle | :soothe {
    roam(motion)
  } else {
    use_tool(motion.x, motion.y)
  }
}

pub fn lift(event: PointerEvent) {
  if @pointers.lift(event) { use_tool(event.x, event.y) }
  @touches.push(:drag(:let_go))
}

pub fn cancel(event: PointerEvent) {
  @pointers.cancel(event)
  @touches.push(:drag(:let_go))
}

// The arrows roam, and Enter uses the tool in the middle of the screen.
pub fn press_key(event: KeyEvent) {
  screen = @camera.screen.to_f64()
  if gestures.key(event, screen.x, screen.y) is some(motion) { roam(motion) }
  if event.key == "Enter" {
    take_hold(screen.x / 2.0, screen.y / 2.0)
    use_tool(screen.x / 2.0, screen.y / 2.0)
    @touches.push(:drag(:let_go))
  }
}

// Nothing moves yet, since the press may turn out to be half of a pinch.
fn take_hold(x: F64, y: F64) {
  @touches.push(:drag(:take_hold(@camera.place_under(x, y), @camera.view())))
}

fn use_tool(x: F64, y: F64) {
  at = @camera.place_under(x, y)
  reach = max(@camera.place_under(x + reach_pixels, y).x - at.x, 1.3)
  @touches.push(match @tool {
    :tickle => :tickle(:place(at, reach))
    :shade => :drag(:pull_cloud(at))
    :antelope => :drag(:lead_herd(at))
    :soothe => :soothe(:place(at, reach))
  })
}
