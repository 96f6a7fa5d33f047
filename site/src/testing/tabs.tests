// Opens the page in a test's browser, and uses the mouse on it. Places are in pixels.
import test_tabs { BrowserTab, css, open_blank_tab, wait }

// Opens the page in a tab with a GPU that isn't drawing yet.
pub fn open_paused(across: Int, down: Int, has_touch: Bool = false) -> BrowserTab {
  tab = open_blank_tab()
  tab.add_gpu()
  if has_touch { tab.add_touch_screen() }
  tab.resize(across, down)
  tab.set_frame_rate(15)
  tab.set_gpu_drawing(false)
  tab.visit("/")
  tab.click("Pause")
  wait(200ms)
  tab
}

// Presses the canvas, moves in so many equal steps, lets go, and waits for the frame that feels it.
pub fn drag(tab: BrowserTab, from: (F64, F64), to: (F64, F64), steps: Int = 1) {
  tab.point_at(css("canvas"), from.0, from.1)
  tab.pointer_down()
  for step in 1..=steps {
    part = F64(step) / F64(steps)
    tab.point_at(css("canvas"), from.0 + (to.0 - from.0) * part, from.1 + (to.1 - from.1) * part)
  }

  tab.pointer_up()
  wait(70ms)
}

pub fn tap(tab: BrowserTab, x: F64, y: F64) { drag(tab, (x, y), (x, y), steps: 0) }

// A dog's tile on the card, counting from 1.
pub fn tile(position: Int) -> Text { css(tile_selector(position)) }

pub fn tile_selector(position: Int) -> Text { "li:nth-child({position}) > .dog" }
