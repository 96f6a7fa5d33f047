// Which cloud the Shade tool fetches.
import test_tabs { BrowserTab, css, wait }
import ./viewer { is_pale, open_paused }

// Moves the mouse from one pixel to another in so many equal steps, with its button down.
fn drag(tab: BrowserTab, from: (F64, F64), to: (F64, F64), steps: Int) {
  tab.point_at(css("canvas"), from.0, from.1)
  tab.pointer_down()
  for step in 1..=steps {
    part = F64(step) / F64(steps)
    tab.point_at(css("canvas"), from.0 + (to.0 - from.0) * part, from.1 + (to.1 - from.1) * part)
  }

  tab.pointer_up()
}

test "the cloud that's dragged is the one that comes, slowly or in one jump" with test_tabs {
  set_time_limit(8m)
  for steps in [40, 1] {
    tab = open_paused(1280, 800)
    tab.click("Show all")
    tab.click("Shade")
    drag(tab, (873.0, 172.0), (700.0, 120.0), steps)
    tab.click("Pause")
    wait(1s)
    tab.click("Pause")
    tab.set_gpu_drawing(true)
    wait(70ms)
    has_cloud = [(873.0, 172.0), (828.0, 151.0), (745.0, 126.0), (700.0, 84.0)].map(
      ((x, y)) => is_pale(tab.color_at(css("canvas"), x, y))
    )
    expect has_cloud == [false, true, true, true]
    tab.close()
  }
}
