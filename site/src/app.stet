// The page: it steps the world 60 times a second, and draws it on each frame.
import browser
import gpu
import graphics
import extra/gestures
import extra/zoomable/buttons
import ./art/scene
import ./camera { Camera, closest }
import ./sim/plain
import ./sim/world { World }

const step_seconds = 1.0 / 60.0

var screen: HTMLCanvasElement? = none
var has_gpu: Bool? = none
var camera = Camera(plain.lookout)
var is_paused = false
var pointers = gestures.Pointers()

// A browser may take its GPU away, as after a long sleep, and then have none for a while.
task find_gpu {
  loop {
    @has_gpu = await gpu.start()
    if @has_gpu == true {
      await gpu.lost()
      @has_gpu = none
    }

    await sleep(2s)
  }
}

// The world keeps nothing on the GPU, so it just waits while there isn't one.
task play {
  run while @screen is some(canvas)

  var world = World(1)
  var last_frame = await Window.next_frame(), unspent = step_seconds / 4.0
  loop {
    now = await Window.next_frame()

    // Steps are all the same length. A hidden tab gets no frames, so the gap is limited.
    unspent = min(unspent + (now - last_frame) / 1000.0, 4.25 * step_seconds)
    last_frame = now
    if @has_gpu != true { continue }

    while unspent >= step_seconds {
      if not @is_paused { world.step(F32(step_seconds)) }
      unspent -= step_seconds
    }

    graphics.resize_to_display(canvas)
    @camera.resize(F64(canvas.client_width), F64(canvas.client_height))
    scene.draw(world, @camera.view(), canvas)
  }
}

view Page() {
  <main class="dark">
    <canvas
      role="img"
      aria-label="A plain where packs of wild dogs doze, sneeze and hunt."
      on.mount={@screen = element}
      on.pointerdown={@pointers.press(event)}
      on.pointermove={if @pointers.move(event) is some(motion) { @camera.follow(motion) }}
      on.pointerup={@pointers.lift(event)}
      on.pointercancel={@pointers.cancel(event)}
      on.wheel.prevent={@camera.follow(gestures.wheel(event, always_zooms: true))}
    ></canvas>
    <button class="pause" aria-pressed={@is_paused} on.click={@is_paused = not @is_paused}>
      "Pause"
    </button>
    <buttons.Buttons
      can_zoom_in={@camera.zoom.scale < closest}
      can_zoom_out={@camera.zoom.scale > 1.0}
      on.zoom={@camera.zoom_by(value)}
    />
    if @has_gpu == false { <p class="notice">"This page needs WebGPU."</p> }
  </main>
}
