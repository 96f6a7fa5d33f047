import shading { Vec2, vec2 }
import test_tabs { BrowserTab, css, open_tab, role, wait }
import ./controls { Tool }
import ./sim/world { DogAddress }
import ./words
import ./testing/tabs { drag, open_paused }
import ./testing/viewer { Viewer, is_pale }

with test_tabs

test "tickling a sleeping alpha wakes it, and then has it call a rally" {
  set_time_limit(8m)
  var viewer = Viewer()
  pack = viewer.world.packs.first_where(pack => {
    pack.council.stage is :resting
      and pack.is_asleep(0)
      and viewer.can_see(pack.dogs[0].body.at, animals: 1)
  }) else panic("no alpha is asleep by itself")

  alpha = pack.dogs[0]
  viewer.look_at(alpha.body.at)

  viewer.tap(alpha.chest())
  expect viewer.tab.has_text(role(:status), "A sneeze in your sleep isn't a vote.")
  viewer.tap(alpha.chest())
  expect viewer.tab.has_text(role(:status), "the alpha calls a rally, and needs 3 votes.")
  viewer.tap(alpha.chest())
  expect viewer.tab.has_text(role(:status), "has already been counted.")

  viewer.play(600ms)
  expect is_pale(viewer.color_over(alpha.nose() + vec2(alpha.body.facing * 0.8, 0), up: 1.8))
  wait(5s)
  expect viewer.tab.has_text(role(:status), "Tap a dog to make it sneeze.")
}

test "a tap or Enter soothes the dog that's there, and a tap on bare grass says that there's none" {
  set_time_limit(8m)
  var viewer = Viewer()
  viewer.tab.press("4")
  expect viewer.tab.texts(role(:status)) == ["Tap a dog to send it to sleep. Drag to roam."]
  viewer.tap(viewer.open_ground())
  expect viewer.tab.texts(role(:status)) == ["There's no dog there to soothe."]

  k = viewer.world.packs.find_where(pack => {
    pack.council.stage is :resting
      and not pack.is_asleep(0)
      and viewer.can_see(pack.dogs[0].body.at, animals: 1)
  }) else panic("no alpha is awake by itself")

  (chest, name) =
    (viewer.world.packs[k].dogs[0].chest(), words.dog_name(DogAddress { pack: k, dog: 0 }))
  viewer.look_at(chest)
  viewer.tap(chest)
  expect viewer.tab.texts(role(:status)) == ["{name} settles down to sleep."]
  expect viewer.tab.texts(css("h2")) == [words.pack_name(k)]
  viewer.tab.press_in(css("canvas"), "enter")
  wait(70ms)
  expect viewer.tab.texts(role(:status)) == ["{name} sleeps on."]
  viewer.tab.click("Dogs")
  expect viewer.tab.texts(css(".dog.soothed")) == ["{name} alpha soothed"]
}

test "the shade tool brings a cloud, whose shadow darkens the ground" {
  set_time_limit(8m)
  var viewer = Viewer()
  place = viewer.open_ground()
  viewer.draw()
  before = viewer.color_over(place)
  viewer.tab.click("Shade")
  viewer.tap(place)
  viewer.play(2s)
  expect viewer.color_over(place).r < before.r - 12
  expect is_pale(viewer.color_over(place, up: 14))
}

test "the antelope tool plants sweet grass for a herd to come to" {
  set_time_limit(8m)
  var viewer = Viewer()
  place = viewer.open_ground()
  viewer.tab.click("Antelope")
  viewer.tap(place)
  viewer.draw()
  grass = viewer.color_over(place, up: 0.8)
  expect grass.g > grass.r + 20
}

test "dragging with a cloud moves the shade, and not the plain" {
  set_time_limit(8m)
  viewer = Viewer()
  place = viewer.open_ground()
  (tag, to) = (viewer.tab.bounding_box(css(".name-tag")), viewer.pixel_of(place).to_f64())
  viewer.tab.click("Shade")
  drag(viewer.tab, (400.0, 200.0), (to.x, to.y))
  viewer.play(2s)
  expect is_pale(viewer.color_over(place, up: 14))
  expect viewer.tab.bounding_box(css(".name-tag")) == tag
}

// Two fingers start 100 pixels apart, on either side of a point, and end `gap` pixels apart. The
// `last` of them then slips upward before it's lifted.
fn pinch(tab: BrowserTab, x: F64, y: F64, gap: F64, last: Int = 2, slip: F64 = 0.0) {
  tab.finger_down(css("canvas"), x - 50.0, y)
  tab.finger_down(css("canvas"), x + 50.0, y, finger: 2)
  tab.finger_move(css("canvas"), x - gap / 2.0, y)
  tab.finger_move(css("canvas"), x + gap / 2.0, y, finger: 2)
  tab.finger_up(finger: 3 - last)
  if slip > 0.0 {
    tab.finger_move(css("canvas"), x + (F64(last) - 1.5) * gap, y - slip, finger: last)
  }

  tab.finger_up(finger: last)
  wait(200ms)
}

// The name tag is pinned to the plain, so it shows how the camera has moved.
fn tag_offset(tab: BrowserTab, x: F64, y: F64) -> Vec2 {
  tag = tab.bounding_box(css(".name-tag"))
  vec2(F32(tag.x + tag.width / 2.0 - x), F32(tag.y - y))
}

test "a pinch zooms about the fingers with any tool, and doesn't use the tool" {
  set_time_limit(8m)
  tab = open_paused(800, 500)
  start = tag_offset(tab, 330.0, 290.0)
  for tool in Tool.all {
    tab.click(tool.label)
    pinch(tab, 330.0, 290.0, gap: 160.0)
    expect (tag_offset(tab, 330.0, 290.0) - start * 1.6).length() < 2
    expect tab.texts(role(:status)) == [tool.hint]
    pinch(tab, 330.0, 290.0, gap: 62.5)
    expect (tag_offset(tab, 330.0, 290.0) - start).length() < 2
  }
}

test "a pinch only moves the camera until its last finger lifts, and then a drag is a drag again" {
  set_time_limit(8m)
  tab = open_paused(800, 500)
  for tool in Tool.all {
    tab.click(tool.label)
    for last in 1..=2 {
      start = tag_offset(tab, 330.0, 290.0)
      pinch(tab, 330.0, 290.0, gap: 100.0, last: last, slip: 10.0)
      expect (tag_offset(tab, 330.0, 290.0) - start + vec2(0, 10)).length() < 2
    }

    tab.click("Follow")
    pinch(tab, 330.0, 290.0, gap: 104.0, slip: 3.0)
    expect tab.attribute("Follow", "aria-pressed") == "true"
    tab.click("Follow")

    before = tag_offset(tab, 330.0, 290.0)
    tab.finger_down(css("canvas"), 330.0, 290.0)
    tab.finger_move(css("canvas"), 330.0, 320.0)
    tab.finger_up()
    moved = tag_offset(tab, 330.0, 290.0) - before
    expect (moved - vec2(0, if tool is :tickle | :soothe { 30 } else { 0 })).length() < 2
  }
}

test "the finger that's last to leave a pinch doesn't plant sweet grass" {
  set_time_limit(8m)
  viewer = Viewer()
  place = viewer.open_ground()
  at = viewer.pixel_of(place).to_f64()
  viewer.tab.click("Antelope")
  viewer.tab.finger_down(css("canvas"), at.x - 2.0, at.y)
  viewer.tab.finger_down(css("canvas"), at.x + 100.0, at.y, finger: 2)
  for gap in [130.0, 100.0] {
    viewer.tab.finger_move(css("canvas"), at.x + gap, at.y, finger: 2)
  }

  viewer.tab.finger_up(finger: 2)
  viewer.tab.finger_move(css("canvas"), at.x, at.y)
  viewer.tab.finger_up()
  viewer.draw()
  ground = viewer.color_over(place, up: 0.8)
  expect ground.r > ground.g
}

test "the wheel zooms in and out about the pointer" {
  set_time_limit(8m)
  tab = open_paused(800, 500)

  // With the tag off to one side, a zoom moves it both ways, and a scroll would only move it one.
  tab.press_in(css("canvas"), "left")
  start = tag_offset(tab, 400.0, 250.0)
  tab.scroll_by(css("canvas"), 0.0, -100.0)
  closer = tag_offset(tab, 400.0, 250.0)
  expect closer.x > start.x + 5 and (closer - start * (closer.x / start.x)).length() < 2
  tab.scroll_by(css("canvas"), 0.0, 100.0)
  expect (tag_offset(tab, 400.0, 250.0) - start).length() < 2
}

test "night falls, and turns the ground blue" {
  set_time_limit(8m)
  viewer = Viewer()
  viewer.tab.click("Hurry")
  wait(37s)
  viewer.draw()
  ground = viewer.color_over(viewer.open_ground())
  expect ground.b > ground.r + 20 and viewer.tab.has_text(css(".clock"), "night")
}

test "the plain is drawn again after the GPU is lost" {
  set_time_limit(8m)
  var viewer = Viewer()
  place = viewer.open_ground()
  viewer.draw()
  before = viewer.color_over(place)
  viewer.tab.lose_gpu()
  wait(8s)
  viewer.draw()
  expect viewer.color_over(place) == before and before.r > 100
}

test "the masthead counts the packs, and the day wears on" {
  set_time_limit(8m)
  tab = open_paused(800, 500)
  packs = Session().world.packs
  (rallying, away) = (
    packs.count(pack => pack.council.stage is :rallying(_)),
    packs.count(pack => pack.hunt is not none),
  )
  expect tab.texts(css(".census"))
    == ["{packs.size - rallying - away} packs resting · {rallying} rallying · {away} hunting"]
  expect tab.texts(css(".clock")) == ["dawn, 21°C"]

  tab.press("h")
  wait(15s)
  expect tab.texts(css(".clock")) == ["noon, 38°C"]
}

test "finding a rally puts one on the card" {
  set_time_limit(8m)
  tab = open_paused(800, 500)
  tab.click("Find a rally")
  wait(3s)
  expect tab.has_text(css(".news"), "proposes a hunt")
    and not tab.has_text(css("h2"), "Marula Bend")
  expect tab.bounding_box(css(".name-tag")).x.is_near(350.0, 40.0)
}

test "on a phone, the panels fit the screen and keep clear of each other" {
  set_time_limit(8m)
  tab = open_paused(360, 700)
  panels = [".masthead", ".pack", ".zoom > *", ".toolbar > p", ".toolbar > div"].map(
    name => tab.bounding_box(css(name))
  )
  for k, panel in panels {
    expect panel.x >= 0.0 and panel.x + panel.width <= 360.0
    expect not panels[..k].any(other => other.overlaps(panel))
  }
}

test "the keys choose tools and open the rules" {
  tab = open_tab("/")
  tab.press("2")
  expect tab.has_text(role(:status), "move a cloud")
  tab.press("?")
  expect tab.texts(css(".thresholds li")) == ["3 alpha", "4 elder", "6 adult", "8 yearling"]
  tab.click("Back to the plain")
  expect not tab.is_visible(role(:dialog))
}

test "Soothe is the fourth tool, and the rules give its key and say that it's a touch" {
  tab = open_tab("/")
  expect tab.texts(css(".toolbar .label")) == ["Tickle", "Shade", "Antelope", "Soothe"]
  tab.press("?")
  expect tab.has_text(css(".shortcuts"), "Soothe a dog")
    and tab.is_visible(css(".shortcuts kbd", text: "4"))
  expect tab.has_text(css(".help"), "by tickling or soothing a grown dog")
}

test "the canvas has the chosen tool's class, which style.css gives its cursor" {
  tab = open_tab("/")
  for (key, class) in [("4", "soothe"), ("1", "tickle")] {
    tab.press(key)
    expect tab.attribute(css("canvas"), "class") == class
  }
}

test "the rules open at their beginning, however short the window" {
  set_time_limit(8m)
  tab = open_tab("/")
  for (across, down) in [(667, 375), (360, 700), (1366, 650), (1280, 1000)] {
    tab.resize(across, down)
    tab.click("Show the rules")
    expect tab.bounding_box(css(".help h2")).y > tab.bounding_box(css(".help")).y
    tab.click("Back to the plain")
  }
}

test "the rules say how to roam and use a tool with only a keyboard, and those keys work" {
  set_time_limit(8m)
  tab = open_paused(800, 560)
  tab.press("?")
  expect tab.texts(css(".help p kbd")) == ["Tab", "Enter", "+", "-", "0"]
  expect tab.has_text(css(".help"), "arrows")
  tab.click("Back to the plain")

  start = tag_offset(tab, 400.0, 280.0)
  tab.press_in(css("canvas"), "+")
  expect tag_offset(tab, 400.0, 280.0).y > start.y + 5
  tab.press_in(css("canvas"), "-")
  tab.press_in(css("canvas"), "up")
  expect (tag_offset(tab, 400.0, 280.0) - start - vec2(0, 56)).length() < 2
  tab.press_in(css("canvas"), "enter")
  wait(70ms)
  expect tab.count(css(".remark")) == 1
  tab.press_in(css("canvas"), "0")
  expect tab.is_disabled("Zoom out")
}

test "a browser with no GPU is told so" {
  expect open_tab("/").is_visible("This page needs WebGPU.")
}
