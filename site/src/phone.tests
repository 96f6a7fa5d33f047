// A phone's screen, which can be turned, and is too small to show the card's tiles all the time.
import shading { Vec2, vec2 }
import test_tabs { BoundingBox, BrowserTab, css, role, wait }
import ./controls { Tool }
import ./session { Session }
import ./sim/den
import ./sim/plain { slant }
import ./testing/layout { expect_clear, is_within, phones, window_of }
import ./testing/tabs { drag, open_paused, tile }
import ./words

with test_tabs

test "on a phone, Dogs folds out tiles that work, and they stay out for the next pack" {
  set_time_limit(8m)
  for (across, down) in [(390, 844), (844, 390)] {
    tab = open_paused(across, down)
    expect not tab.is_visible(css(".dogs")) and not tab.is_visible(css(".key"))
    tab.click("Dogs")
    expect tab.is_visible(css(".key")) and tab.attribute("Dogs", "aria-expanded") == "true"

    sleeper = tab.texts(css(".dog.asleep b")).last() else panic("nobody is asleep")
    tab.click(css(".dog b", text: sleeper))
    wait(70ms)
    expect tab.texts(role(:status))
      == ["A sneeze in your sleep isn't a vote. But {sleeper} is awake now."]
    expect not tab.bounding_box(role(:status)).overlaps(tab.bounding_box(css(".pack")))

    tab.click("Find a rally")
    wait(300ms)
    expect tab.texts(css("h2")) != ["Marula Bend"] and tab.is_visible(css(".dogs"))
    tab.click("Dogs")
    expect not tab.is_visible(css(".dogs")) and not tab.is_visible(css(".key"))
    tab.close()
  }
}

// The sizes are phones', and those on each side of every width and height where the card changes.
test "at any size every tile can be reached, and the card keeps clear of the controls" {
  set_time_limit(32m)
  tab = open_paused(1280, 800)
  for across in [320, 390, 479, 480, 667, 700, 701, 844, 920, 921, 1280] {
    for down in [320, 390, 520, 521, 844] {
      tab.resize(across, down)
      window = window_of(across, down)
      is_small = across <= 700 or down <= 520
      expect tab.is_visible("Dogs") == is_small and tab.is_visible(css(".dogs")) == not is_small
      if not is_small { continue }

      tab.click("Dogs")
      expect_clear(tab, ".pack", window)
      for position in [13, 1] {
        tab.click(tile(position))
        wait(70ms)
        expect is_within(tab.bounding_box(tile(position)), tab.bounding_box(css(".pack")))
        expect tab.count(css(".remark")) == 1
        expect_clear(tab, ".pack", window)
      }

      tab.click("Dogs")
    }
  }
}

// A touch screen has larger buttons and text.
test "on a phone, the toolbar is all on the screen, and the panels keep clear" {
  set_time_limit(8m)
  for has_touch in [false, true] {
    for (across, down) in phones {
      (tab, window) = (open_paused(across, down, has_touch: has_touch), window_of(across, down))
      den = BoundingBox {
        x: window.width / 2.0 - 10.0,
        y: window.height / 2.0 - 10.0,
        width: 20.0,
        height: 20.0,
      }

      expect not tab.bounding_box(css(".pack")).overlaps(den)
      for tool in Tool.all {
        tab.click(tool.label)
        expect_clear(tab, ".pack", window)
        hint = tab.bounding_box(role(:status))
        expect is_within(hint, window) and not hint.overlaps(tab.bounding_box(css(".zoom > *")))
        buttons = tab.bounding_boxes(css(".toolbar button"))
        expect buttons.size == 9
        expect buttons.all(button => is_within(button, window) and button.width >= 30.0)
      }

      tab.click("Notebook")
      expect_clear(tab, ".notebook", window)
      tab.close()
    }
  }
}

test "the toolbar fits on each side of the widths where it changes, with the longest tool's name" {
  set_time_limit(8m)
  tab = open_paused(390, 568, has_touch: true)
  tab.click("Antelope")
  for across in [380, 381, 500, 501, 560, 561, 700, 701, 760, 761, 860, 861, 920, 921] {
    tab.resize(across, 568)
    (bar, zoom) = (tab.bounding_box(css(".toolbar > div")), tab.bounding_box(css(".zoom > *")))
    expect is_within(bar, window_of(across, 568))
    expect not bar.overlaps(zoom) and not tab.bounding_box(role(:status)).overlaps(zoom)
    expect tab.bounding_boxes(css(".toolbar button"))
      .all(button => is_within(button, bar) and button.width >= 30.0)
  }
}

// The pixels of the plain's northwest and southeast corners after Show all, going by the tag that's
// pinned to a den.
fn corners(tab: BrowserTab, dens: [Vec2]) -> (Vec2, Vec2) {
  (window, tag) = (tab.bounding_box(css("canvas")), tab.bounding_box(css(".name-tag")))
  picture = plain.size * slant
  scale = max(F32(window.width) / picture.x, F32(window.height) / picture.y)
  k = List.filled_by(dens.size, k => words.pack_name(k)).find(tab.texts(css("h2"))[0])
    else panic("no pack has that name")
  northwest = vec2(F32(tag.x + tag.width / 2.0), F32(tag.y))
    - (dens[k] + vec2(0, den.radius + 1.2)) * slant * scale
  (northwest, northwest + picture * scale)
}

test "after Show all, the plain fills a phone that's turned, and the next drag doesn't jump" {
  set_time_limit(8m)
  (tab, dens) = (open_paused(390, 844), Session().world.packs.map(pack => pack.den.at))
  tab.click("Show all")
  tab.resize(844, 390)
  wait(70ms)
  (northwest, southeast) = corners(tab, dens)
  expect northwest.x.is_near(0, 1) and southeast.x.is_near(844, 1)
  expect northwest.y < 1 and southeast.y > 389

  drag(tab, (400.0, 200.0), (390.0, 200.0))
  expect (corners(tab, dens).0 - northwest).length() <= 10
}
