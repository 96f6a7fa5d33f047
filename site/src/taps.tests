// Which dog a tap reaches.
import test_tabs { BrowserTab, css, role, wait }
import ./viewer { drag_across, open_paused }

// Returns the remark.
fn tap(tab: BrowserTab, x: F64, y: F64) -> List<Text> {
  tab.point_at(css("canvas"), x, y)
  tab.pointer_down()
  tab.pointer_up()
  wait(70ms)
  tab.texts(role(:status))
}

test "a tap on Sefu's nose tickles Sefu, though Kagiso's body is nearer" with test_tabs {
  set_time_limit(8m)
  expect tap(open_paused(1280, 800), 691.0, 406.0)
    == ["Sefu the yearling calls a rally, and needs 8 votes."]
}

test "a tap or Enter on Amara's muzzle soothes her, and not Pili behind her" with test_tabs {
  set_time_limit(8m)
  for is_by_key in [false, true] {
    tab = open_paused(1280, 800)
    drag_across(tab, (300.0, 650.0), (945.0, 77.0))
    for _ in 0..2 { tab.click("Zoom in") }
    tab.press("4")
    if is_by_key {
      tab.press_in(css("canvas"), "enter")
      wait(70ms)
    } else {
      _ = tap(tab, 640.0, 400.0)
    }

    expect tab.texts(role(:status)) == ["Amara settles down to sleep."]
    expect tab.texts(css("h2")) == ["Ebony Pan"]
    expect tap(tab, 580.0, 375.0) == ["Pili sleeps on."]
    tab.close()
  }
}
