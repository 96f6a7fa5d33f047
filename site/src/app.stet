// The page: it passes touches to the world, steps it 60 times a second, and draws it on each frame.
import browser
import gpu
import graphics
import extra/gestures
import extra/zoomable/buttons
import widgets/tooltips
import ./art/scene
import ./camera { closest }
import ./controls
import ./session { Session }
import ./toolbar { Toolbar }
import ./card { Card }
import ./tags { Tags }
import ./report { PackReport }
import ./census { Census }
import ./commands
import ./help { Help }
import ./masthead { Masthead }
import ./notebook/panel { NotebookPanel, NotebookReport }

// The claims about which code may call what, anywhere on the page.
part routes

const step_seconds = 1.0 / 60.0
const steps_per_report = 10

var screen: HTMLCanvasElement? = none
var has_gpu: Bool? = none
var remark = ""
var watched: PackReport? = none
var census: Census? = none
var notes: NotebookReport? = none

// A browser may take its GPU away, as after a long sleep, and then have none for a while.
task find_gpu {
  loop {
    @has_gpu = await gpu.start()
    if @has_gpu == true {
      await gpu.lost()
      @has_gpu = none
    }

    await sleep(2s)
  }
}

// The world keeps nothing on the GPU, so it just waits while there isn't one.
task play {
  run while @screen is some(canvas)

  var session = Session(), steps = 0
  var last_frame = await Window.next_frame(), unspent = step_seconds / 4.0
  loop {
    now = await Window.next_frame()

    // A hidden tab gets no frames, so the gap is limited.
    unspent = min(unspent + (now - last_frame) / 1000.0, 4.25 * step_seconds)
    last_frame = now
    pass_on_touches(edit session)
    if @has_gpu != true { continue }

    graphics.resize_to_display(canvas)
    controls.fit(F64(canvas.client_width), F64(canvas.client_height))
    while unspent >= step_seconds {
      step(edit session)
      if steps == 0 { refresh_page(edit session) }
      steps = (steps + 1) % steps_per_report
      unspent -= step_seconds
    }

    tags.refresh(session)
    scene.draw(session.world, controls.camera.view(), canvas)
  }
}

fn pass_on_touches(edit session: Session) {
  for touch in controls.take_touches() {
    said = session.apply(touch) else continue
    show_remark(said)
    refresh_page(edit session)
  }
}

// To hurry, the world takes longer steps and not more of them, which costs no more.
fn step(edit session: Session) {
  seconds = F32(step_seconds)
  if controls.pace is not :paused { session.step(seconds * controls.pace.speed) }
  if controls.is_following {
    controls.glide_to(session.focus(), seconds * max(controls.pace.speed, 1))
  }
}

fn refresh_page(edit session: Session) {
  if not controls.is_following { session.look_through(controls.camera) }
  @watched = session.report()
  @notes = NotebookReport.of(session.notebook, session.watched)
  @census = Census.of(session.world, controls.camera.middle())
}

action show_remark(said: Text) {
  restart if running

  @remark = said
  await sleep(5s)
  @remark = ""
}

view Page() {
  <main class="dark" on.keydown={commands.press(event)}>
    <canvas
      class={controls.tool.name}
      role="img"
      aria-label="A plain where packs of wild dogs doze, sneeze and hunt."
      tabindex="0"
      on.mount={@screen = element}
      on.pointerdown={controls.press(event)}
      on.pointermove={controls.drag(event)}
      on.pointerup={controls.lift(event)}
      on.pointercancel={controls.cancel(event)}
      on.keydown={controls.press_key(event)}
      on.wheel.prevent={controls.roam(gestures.wheel(event, always_zooms: true))}
    ></canvas>
    if @watched is some(pack) {
      <Tags pack={pack}/>
      <Card pack={pack}/>
    }
    if @census is some(census) { <Masthead census={census}/> }
    if controls.is_notebook_open and @notes is some(notes) { <NotebookPanel report={notes}/> }
    <Toolbar remark={@remark}/>
    <div class="zoom">
      <buttons.Buttons
        can_zoom_in={controls.camera.zoom.scale < closest}
        can_zoom_out={controls.camera.zoom.scale > 1.0}
        on.zoom={controls.zoom_by(value)}
      />
    </div>
    if controls.is_help_open { <Help on.close={controls.show_help(false)}/> }
    <tooltips.Tooltips/>
    if @has_gpu == false { <p class="notice glass">"This page needs WebGPU."</p> }
  </main>
}
