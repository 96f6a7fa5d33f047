import test_tabs { BrowserTab, becomes_true, css, role, wait }
import ./rules/council { Rank }
import ./sim/pack { Pack }
import ./testing/tabs { open_paused, tile, tile_selector }
import ./testing/viewer { Viewer, has_dot_of }

with test_tabs

// A sleeper needs one tickle to wake it, and another to sneeze for real.
fn tickle_awake(tab: BrowserTab, position: Int) {
  for _ in 0..=tab.count(css("{tile_selector(position)}.asleep")) {
    tab.click(tile(position))
    wait(70ms)
  }
}

fn numbers_in(text: Str) -> List<Int> {
  text.replace(",", " ").words().list().filter_map(word => word.to_int())
}

test "three tickled votes send an alpha's pack off, and the card accounts for what it brings back" {
  set_time_limit(8m)
  tab = open_paused(1000, 700)
  expect tab.texts(css("h2")) == ["Marula Bend"] and tab.texts(css(".name-tag")) == ["Marula Bend"]

  tickle_awake(tab, 1)
  expect tab.texts(css(".votes")) == ["1 of the 3 votes needed"]
  tickle_awake(tab, 2)
  expect tab.texts(css(".news")) == ["Amara the alpha proposes a hunt."]
  expect tab.texts(css(".votes")) == ["2 of the 3 votes needed"]
  expect tab.count(css(".pips i")) == 3 and tab.count(css(".pips .cast")) == 2
  expect tab.texts(css(".dog.voted")) == ["Amara alpha voted", "Farai alpha voted"]

  tickle_awake(tab, 3)
  expect tab.texts(css(".news")) == ["Amara the alpha has the votes."]
  expect tab.texts(css(".votes")) == ["3 votes, and 3 were enough"]
  tickle_awake(tab, 4)
  expect tab.texts(css(".votes")) == ["4 votes, and 3 were enough"]
  tab.click("Hurry")
  expect becomes_true(2s, () => tab.has_text(css(".news"), "hunters are after the antelope."))
  expect tab.count(css(".dog.babysitting")) >= 1
  party = tab.count(css(".dog.hunting"))

  expect becomes_true(60s, () => tab.has_text(css(".news"), "Pups eat first"))
  expect party >= 3 and tab.texts(css(".dog.sharing .doing")) == List.filled(party, "sharing")
  expect becomes_true(5s, () => tab.count(css(".haul span.carried")) == 0)
  [haul, pups, babysitters, hunters] =
    numbers_in(tab.texts(css(".haul"))[0]) else panic("no shares")
  expect haul == pups + babysitters + hunters and haul > 50

  // Those figures stay on the card, where they mustn't pass for the next hunt's.
  expect becomes_true(5s, () => tab.count(css(".dog.hunting, .dog.sharing")) == 0)
  tab.click("Pause")
  tiles = tab.bounding_box(css(".dogs"))
  for position in 1..=3 { tickle_awake(tab, position) }
  expect tab.bounding_box(css(".dogs")) == tiles
  tab.click("Hurry")
  expect becomes_true(2s, () => tab.has_text(css(".news"), "hunters are after the antelope."))
  expect tab.texts(css(".haul p"))
    == ["Last meal, {haul} bites: pups {pups}, sitters {babysitters}, hunters {hunters}"]
}

// Presses the tiles of these dogs in turn, and returns the remarks.
fn press_tiles(tab: BrowserTab, names: [Str]) -> List<Text> {
  names.flat_map(name => {
    tab.click(css(".dog b", text: name))
    wait(70ms)
    tab.texts(role(:status))
  })
}

test "README.md's example sends Marula Bend hunting" {
  set_time_limit(8m)
  tab = open_paused(1280, 800)
  expect press_tiles(tab, ["Farai", "Kagiso", "Sefu"]) == [
    "Farai the alpha calls a rally, and needs 3 votes.",
    "Kagiso sneezes, and that's a vote.",
    "Sefu sneezes, and that's a vote.",
  ]
  expect tab.texts(css(".votes")) == ["3 votes, and 3 were enough"]
  tab.press("p")
  wait(3s)
  expect tab.texts(css(".news")) == ["9 hunters are after the antelope."]
}

test "a pup's sneeze adds nothing to the card's count" {
  set_time_limit(8m)
  tab = open_paused(1280, 800)
  expect press_tiles(tab, ["Sefu", "Farai", "Odi", "Odi"]).last()
    == "Odi is a pup, and too young to vote."
  expect tab.texts(css(".votes")) == ["2 of the 8 votes needed"]
}

test "a grown dog's tile has its rank's color beside the rank's name" {
  set_time_limit(8m)
  tab = open_paused(800, 530)
  expect tab.texts(css(".dog .rank:has(i)")).size == 10
    and tab.texts(css(".dog .rank:not(:has(i))")) == ["pup", "pup", "pup"]
  for (position, rank) in [(1, Rank.alpha), (3, Rank.elder), (4, Rank.adult), (8, Rank.yearling)] {
    expect has_dot_of(tab, tile_selector(position), rank)
  }
}

test "a tile tickles the dog that it names, even as the card is turning to another pack" {
  set_time_limit(8m)
  tab = open_paused(1000, 700)
  tab.press("r")
  expect tab.texts(css("{tile_selector(1)} b")) == ["Amara"]
  tab.click(tile(1))
  wait(70ms)
  expect tab.has_text(role(:status), "Amara")
}

test "a tile soothes while Soothe is chosen, tickles with any other tool, and says which" {
  set_time_limit(8m)
  tab = open_paused(800, 530)
  moyo = tile(8)
  for tool in ["Tickle", "Shade", "Antelope"] {
    tab.click("Soothe")
    expect tab.attribute(moyo, "aria-label")?.starts_with("Soothe Moyo, yearling, ") == true
    tab.click(moyo)
    wait(70ms)
    expect tab.texts(moyo) == ["Moyo yearling soothed"]

    tab.click(tool)
    tab.click("Tickle Moyo, yearling, soothed")
    wait(70ms)
    expect tab.texts(role(:status))
      == ["A sneeze in your sleep isn't a vote. But Moyo is awake now."]
    expect tab.texts(moyo) == ["Moyo yearling not keen"] and not tab.is_visible(css(".votes"))
    expect tab.attribute(moyo, "aria-label") == "Tickle Moyo, yearling, not keen"
  }
}

test "a soothing doesn't run while the plain is paused, and lasts five seconds in a hurry" {
  set_time_limit(8m)
  tab = open_paused(800, 530)
  tab.press("h")
  wait(10s)
  tab.press("p")
  tab.press("4")
  expect tab.has_text(css(".news"), "Resting")
  tab.click(css(".dog b", text: "Pili"))
  tab.set_frame_rate(1)
  wait(1m)
  tab.set_frame_rate(15)
  wait(1s)
  tab.press("h")
  wait(4800ms)
  expect tab.texts(css(".dog.soothed")) == ["Pili adult soothed"]
  wait(500ms)
  expect tab.count(css(".dog.soothed")) == 0
}

// What the pups, the sitters and the hunters have had in the middle of a meal, and what's left.
fn meal_so_far(pack: Pack) -> List<Int> {
  var figures: List<Int> = [0, 0, 0, 0]
  for id, portion in pack.larder.portions {
    figures[if pack.is_pup(id) { 0 } else if pack.is_hunting(id) { 2 } else { 1 }] += portion.served
    figures[3] += portion.load
  }

  figures
}

test "each of a meal's figures is under its own name, and has its own part of the bar" {
  set_time_limit(8m)
  var viewer = Viewer()

  // With four different figures, no two can be swapped unnoticed.
  pack = viewer.world.packs.first_where(
    pack => pack.is_sharing()
      and pack.larder.left == 0
      and Set.of(meal_so_far(pack) + [0]).size == 5
  ) else panic("no pack is halfway through a meal")
  (alpha, figures) = (pack.dogs[0], meal_so_far(pack))
  viewer.look_at(alpha.body.at)
  viewer.tap(alpha.chest())
  expect viewer.tab.texts(css(".haul p")) == [
    "{figures.sum()} bites: pups {figures[0]}, sitters {figures[1]}, hunters {figures[2]}, carried {figures[3]}",
  ]

  bite = viewer.tab.bounding_box(css(".bar")).width / F64(figures.sum())
  for k, name in ["pups", "babysitters", "hunters", "carried"] {
    expect viewer.tab.texts(css(".haul span.{name}")).flat_map(text => numbers_in(text))
      == [figures[k]]
    expect viewer.tab.bounding_box(css(".bar .{name}")).width.is_near(F64(figures[k]) * bite, 0.5)
  }
}

test "a haul's line ends with the meat that was left at the kill" {
  set_time_limit(8m)
  var viewer = Viewer()
  pack = viewer.world.packs.first_where(pack => pack.larder.left > 0 and pack.larder.carried() == 0)
    else panic("no pack has left any")
  (pup, shares) =
    (pack.dogs[pack.dogs.size - 1], pack.larder.shares(pack.council.members, pack.carriers))
  viewer.look_at(pup.body.at)
  viewer.tap(pup.chest())
  eaten = "pups {shares.pups}, sitters {shares.babysitters}, hunters {shares.hunters}"
  expect viewer.tab.texts(css(".haul p"))
    == ["Last meal, {shares.haul} bites: {eaten}, and {shares.left} left at the kill"]
}

test "following a pack brings its den back to the middle, until the plain is dragged" {
  set_time_limit(8m)
  tab = open_paused(1000, 700)
  middle = tab.bounding_box(css(".name-tag")).x
  tab.click("Follow")
  tab.press_in(css("canvas"), "left")
  expect tab.attribute("Follow", "aria-pressed") == "false"
  expect tab.bounding_box(css(".name-tag")).x > middle + 90.0

  tab.click("Follow")
  wait(3s)
  expect tab.bounding_box(css(".name-tag")).x.is_near(middle, 1.0)
}
