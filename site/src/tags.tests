import test_tabs { BrowserTab, becomes_true, css, role, wait }
import ./camera { Camera }
import ./sim/dog { Dog }
import ./sim/plain
import ./testing/tabs { drag, open_paused, tap, tile }
import ./testing/visits { run_for }

with test_tabs

fn tagged(tab: BrowserTab) -> List<Text> { tab.texts(css(".dog-tag")) }

// Where a dog is in the opening view of a large window.
fn pixel_of(dog: Dog) -> Vec2 { Camera(plain.lookout).pixel_of(dog.chest()) }

fn is_tag_by(tab: BrowserTab, dog: Dog) -> Bool {
  (tag, chest) = (tab.bounding_box(css(".dog-tag")), pixel_of(dog).to_f64())
  (tag.x + tag.width / 2.0).is_near(chest.x, 6.0) and 5.0 < chest.y - tag.y - tag.height < 25.0
}

test "a tag follows the proposer, lets a tap through, and goes when the rally closes" {
  set_time_limit(16m)
  tab = open_paused(1280, 800)
  var twin = Session()
  expect tagged(tab).is_empty()
  tab.press("n")
  tab.press("p")
  for seconds in 1..=5 {
    wait(1s)
    run_for(edit twin, 1)
    if seconds < 3 { continue }
    expect tagged(tab) == ["Kagiso, elder"] and is_tag_by(tab, twin.world.packs[0].dogs[2])
  }

  // The proposer's own tile adds no second tag, and another's does.
  tab.press("p")
  tab.hover(tile(3))
  wait(70ms)
  expect tagged(tab) == ["Kagiso, elder"]
  tab.hover(tile(13))
  wait(70ms)
  expect tagged(tab) == ["Kagiso, elder", "Odi, pup"]

  tag = tab.bounding_box(css(".dog-tag", text: "Kagiso, elder"))
  tap(tab, tag.x + tag.width / 2.0, tag.y + tag.height - 1.0)
  expect tab.count(css(".remark")) == 1
  kagiso = pixel_of(twin.world.packs[0].dogs[2]).to_f64()
  tap(tab, kagiso.x, kagiso.y)
  expect tab.texts(role(:status)) == ["Kagiso has already been counted."]

  tab.press("p")
  expect becomes_true(10s, () => tagged(tab).is_empty())
  wait(200ms)
  expect tab.has_text(css(".news"), "hunters are after the antelope.")
}

test "a tile tags its dog while it's pointed at or has the focus" {
  set_time_limit(16m)
  tab = open_paused(1280, 800)
  tab.hover(tile(13))
  wait(70ms)
  expect tagged(tab) == ["Odi, pup"] and is_tag_by(tab, Session().world.packs[0].dogs[12])
  tab.focus(tile(8))
  wait(70ms)
  expect tagged(tab) == ["Moyo, yearling", "Odi, pup"]
  tab.hover(css(".news"))
  wait(70ms)
  expect tagged(tab) == ["Moyo, yearling"]
  tab.focus(css("canvas"))
  wait(70ms)
  expect tagged(tab).is_empty()
}

test "a tag hides while it would overlap any panel, even by its edge" {
  set_time_limit(16m)
  tab = open_paused(800, 600)
  tab.press("n")
  tag = tab.bounding_box(css(".name-tag"))
  for name in [".masthead", ".notebook", ".pack", ".zoom > *", ".toolbar > p", ".toolbar > div"] {
    // The tag's middle stays outside the panel, on the side that's toward the middle of the window.
    panel = tab.bounding_box(css(name))
    x = if panel.x < 400.0 { panel.x + panel.width - 5.0 } else { panel.x + 5.0 - tag.width }
    (across, down) = (x - tag.x, max(panel.y + 5.0, 65.0) - tag.y)
    for _ in 0..2 {
      drag(tab, (400.0, 300.0), (400.0 + across / 2.0, 300.0 + down / 2.0))
    }

    expect not tab.is_visible(css(".name-tag")) and tab.texts(css(".pack h2")) == ["Marula Bend"]
    for _ in 0..2 {
      drag(tab, (400.0, 300.0), (400.0 - across / 2.0, 300.0 - down / 2.0))
    }

    expect tab.is_visible(css(".name-tag"))
  }

  // A panel that opens over a dog's tag hides that too.
  tab.press("n")
  drag(tab, (400.0, 300.0), (200.0, 200.0))
  tab.focus(tile(13))
  wait(70ms)
  expect tagged(tab) == ["Odi, pup"]
  tab.press("n")
  wait(70ms)
  expect tagged(tab).is_empty()
}
