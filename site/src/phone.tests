// The card on a screen that's too small to show its tiles all the time.
import test_tabs { BoundingBox, BrowserTab, css, role, wait }
import ./viewer { open_paused }

with test_tabs

test "on a phone, Dogs folds out tiles that work, and they stay out for the next pack" {
  set_time_limit(8m)
  for (across, down) in [(390, 844), (844, 390)] {
    tab = open_paused(across, down)
    expect not tab.is_visible(css(".dogs")) and not tab.is_visible(css(".key"))
    tab.click("Dogs")
    expect tab.is_visible(css(".key")) and tab.attribute("Dogs", "aria-expanded") == "true"

    sleeper = tab.texts(css(".dog.asleep b")).last() else panic("nobody is asleep")
    tab.click(css(".dog b", text: sleeper))
    wait(70ms)
    expect tab.texts(role(:status))
      == ["A sneeze in your sleep isn't a vote. But {sleeper} is awake now."]
    expect not tab.bounding_box(role(:status)).overlaps(tab.bounding_box(css(".pack")))

    tab.click("Find a rally")
    wait(300ms)
    expect tab.texts(css("h2")) != ["Marula Bend"] and tab.is_visible(css(".dogs"))
    tab.click("Dogs")
    expect not tab.is_visible(css(".dogs")) and not tab.is_visible(css(".key"))
    tab.close()
  }
}

fn is_within(inner: BoundingBox, outer: BoundingBox) -> Bool {
  outer.x <= inner.x
    and inner.x + inner.width <= outer.x + outer.width
    and outer.y - 1.0 <= inner.y
    and inner.y + inner.height <= outer.y + outer.height + 1.0
}

fn expect_card_clear(tab: BrowserTab, window: BoundingBox) {
  card = tab.bounding_box(css(".pack"))
  expect is_within(card, window) and not tab.overflows_horizontally(css(".pack"))
  for name in [".toolbar > div", ".toolbar > p", ".zoom > *"] {
    expect not card.overlaps(tab.bounding_box(css(name)))
  }
}

// The sizes are phones', and those on each side of every width and height where the layout changes.
test "at any size every tile can be reached, and the card keeps clear of the controls" {
  set_time_limit(32m)
  tab = open_paused(1280, 800)
  for across in [320, 390, 479, 480, 667, 700, 701, 844, 860, 861, 1280] {
    for down in [320, 390, 520, 521, 844] {
      tab.resize(across, down)
      window = BoundingBox { x: 0.0, y: 0.0, width: F64(across), height: F64(down) }
      is_small = across <= 700 or down <= 520
      expect tab.is_visible("Dogs") == is_small and tab.is_visible(css(".dogs")) == not is_small
      if not is_small { continue }

      tab.click("Dogs")
      expect_card_clear(tab, window)
      for position in [13, 1] {
        tile = css("li:nth-child({position}) > .dog")
        tab.click(tile)
        wait(70ms)
        expect is_within(tab.bounding_box(tile), tab.bounding_box(css(".pack")))
        expect tab.count(css(".remark")) == 1
        expect_card_clear(tab, window)
      }

      tab.click("Dogs")
    }
  }
}
