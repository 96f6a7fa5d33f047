// The card on a screen that's too small to show its tiles all the time.
import test_tabs { BrowserTab, css, role, wait }
import ./viewer { open_paused }

with test_tabs

test "on a phone, Dogs folds out tiles that work, and they stay out for the next pack" {
  set_time_limit(8m)
  for (across, down) in [(390, 844), (844, 390)] {
    tab = open_paused(across, down)
    expect not tab.is_visible(css(".dogs")) and not tab.is_visible(css(".key"))
    tab.click("Dogs")
    expect tab.is_visible(css(".key")) and tab.attribute("Dogs", "aria-expanded") == "true"

    sleeper = tab.texts(css(".dog.asleep b")).last() else panic("nobody is asleep")
    tab.click(css(".dog", text: sleeper))
    wait(70ms)
    expect tab.texts(role(:status))
      == ["A sneeze in your sleep isn't a vote. But {sleeper} is awake now."]
    expect not tab.bounding_box(role(:status)).overlaps(tab.bounding_box(css(".pack")))

    tab.click("Find a rally")
    wait(300ms)
    expect tab.texts(css("h2")) != ["Marula Bend"] and tab.is_visible(css(".dogs"))
    tab.click("Dogs")
    expect not tab.is_visible(css(".dogs")) and not tab.is_visible(css(".key"))
    tab.close()
  }
}
