// The page: it passes touches to the world, steps it 60 times a second, and draws it on each frame.
import browser
import gpu
import graphics
import extra/gestures
import extra/zoomable/buttons
import widgets/tooltips
import ./art/scene
import ./camera { closest }
import ./controls
import ./session { Session }
import ./toolbar { Toolbar }
import ./card { Card }
import ./tags { Tags }
import ./report { PackReport }
import ./census { Census }
import ./commands
import ./help { Help }
import ./masthead { Masthead }
import ./notebook/notebook { Notebook }
import ./notebook/panel { NotebookPanel, NotebookReport }
import ./rules/council { Council }
import ./rules/larder { Larder }
import ./sim/carcass { Carcass }
import ./sim/herd { Herd }
import ./sim/hunt { Hunt }
import ./sim/life
import ./sim/pack { Pack }
import ./sim/world { World }

// A pack gets its council and its larder when the world is made, and never gets others. Nor can a
// herd be made up for it to eat.
claim never uses Council.new except [World.new]
claim never uses Larder.new except [World.new]
claim never uses Herd.new except [World.new]
claim never uses World.new except [Session.new]

// Each of these goes through the pack's own method, which has the claims about when it may happen.
claim never uses Council.propose except [Pack.propose]
claim never uses Council.sneeze except [Pack.sneeze]
claim never uses Council.close except [Pack.close_rally]
claim never uses Council.come_home except [Pack.come_home]
claim never uses Larder.load except [Pack.load]
claim never uses Larder.serve except [Pack.serve]
claim never uses Carcass.new except [Herd.lose_one]

// Meat only comes in by way of these two, whose claims tie it to one antelope that a herd has lost.
claim never uses Pack.load except [life.step]
claim never uses Pack.load except [Hunt.carry_home]

// A rally only closes, and a hunt only ends, in a step that the notebook watches or before the
// viewer arrives. The notebook never starts again.
claim never uses Pack.close_rally except [life.step]
claim never uses Pack.come_home except [life.step]
claim never uses life.step except [World.step]
claim never uses World.step except [World.new, Session.step]
claim never uses Notebook.watch except [Session.step]
claim never uses Notebook.new except [Session.new]

// Only the viewer soothes a dog, and only a tickle, a mouthful or time brings that to an end.
claim never uses Council.soothe except [Pack.soothe]
claim never uses Pack.soothe except [Session.apply]
claim never uses Pack.rouse except [World.tickle, Pack.serve]
claim never uses World.tickle except [Session.apply]
claim never uses Pack.wear_off_soothing except [life.step]

const step_seconds = 1.0 / 60.0
const steps_per_report = 10

var screen: HTMLCanvasElement? = none
var has_gpu: Bool? = none
var remark = ""
var watched: PackReport? = none
var census: Census? = none
var notes: NotebookReport? = none

// A browser may take its GPU away, as after a long sleep, and then have none for a while.
task find_gpu {
  loop {
    @has_gpu = await gpu.start()
    if @has_gpu == true {
      await gpu.lost()
      @has_gpu = none
    }

    await sleep(2s)
  }
}

// The world keeps nothing on the GPU, so it just waits while there isn't one.
task play {
  run while @screen is some(canvas)

  var session = Session(), steps = 0
  var last_frame = await Window.next_frame(), unspent = step_seconds / 4.0
  loop {
    now = await Window.next_frame()

    // A hidden tab gets no frames, so the gap is limited.
    unspent = min(unspent + (now - last_frame) / 1000.0, 4.25 * step_seconds)
    last_frame = now
    pass_on_touches(edit session)
    if @has_gpu != true { continue }

    graphics.resize_to_display(canvas)
    controls.fit(F64(canvas.client_width), F64(canvas.client_height))
    while unspent >= step_seconds {
      step(edit session)
      if steps == 0 { refresh_page(edit session) }
      steps = (steps + 1) % steps_per_report
      unspent -= step_seconds
    }

    tags.refresh(session)
    scene.draw(session.world, controls.camera.view(), canvas)
  }
}

fn pass_on_touches(edit session: Session) {
  for touch in controls.take_touches() {
    said = session.apply(touch) else continue
    show_remark(said)
    refresh_page(edit session)
  }
}

// To hurry, the world takes longer steps and not more of them, which costs no more.
fn step(edit session: Session) {
  seconds = F32(step_seconds)
  if controls.pace is not :paused { session.step(seconds * controls.pace.speed) }
  if controls.is_following {
    controls.glide_to(session.focus(), seconds * max(controls.pace.speed, 1))
  }
}

fn refresh_page(edit session: Session) {
  if not controls.is_following { session.look_through(controls.camera) }
  @watched = session.report()
  @notes = NotebookReport.of(session.notebook, session.watched)
  @census = Census.of(session.world, controls.camera.middle())
}

action show_remark(said: Text) {
  restart if running

  @remark = said
  await sleep(5s)
  @remark = ""
}

view Page() {
  <main class="dark" on.keydown={commands.press(event)}>
    <canvas
      class={controls.tool.name}
      role="img"
      aria-label="A plain where packs of wild dogs doze, sneeze and hunt."
      tabindex="0"
      on.mount={@screen = element}
      on.pointerdown={controls.press(event)}
      on.pointermove={controls.drag(event)}
      on.pointerup={controls.lift(event)}
      on.pointercancel={controls.cancel(event)}
      on.keydown={controls.press_key(event)}
      on.wheel.prevent={controls.roam(gestures.wheel(event, always_zooms: true))}
    ></canvas>
    if @watched is some(pack) {
      <Tags pack={pack}/>
      <Card pack={pack}/>
    }
    if @census is some(census) { <Masthead census={census}/> }
    if controls.is_notebook_open and @notes is some(notes) { <NotebookPanel report={notes}/> }
    <Toolbar remark={@remark}/>
    <div class="zoom">
      <buttons.Buttons
        can_zoom_in={controls.camera.zoom.scale < closest}
        can_zoom_out={controls.camera.zoom.scale > 1.0}
        on.zoom={controls.zoom_by(value)}
      />
    </div>
    if controls.is_help_open { <Help on.close={controls.show_help(false)}/> }
    <tooltips.Tooltips/>
    if @has_gpu == false { <p class="notice glass">"This page needs WebGPU."</p> }
  </main>
}
