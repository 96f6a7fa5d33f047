import test_tabs { BrowserTab, becomes_true, css, wait }
import ./viewer { open_paused }

with test_tabs

// A sleeper needs one tickle to wake it, and another to sneeze for real.
fn tickle_awake(tab: BrowserTab, position: Int) {
  tile = "li:nth-child({position}) > .dog"
  for _ in 0..=tab.count(css("{tile}.asleep")) {
    tab.click(css(tile))
    wait(70ms)
  }
}

fn numbers_in(text: Str) -> List<Int> {
  text.replace(",", " ").words().list().filter_map(word => word.to_int())
}

test "three tickled votes send an alpha's pack off, and the card accounts for what it brings back" {
  set_time_limit(8m)
  tab = open_paused(1000, 700)
  expect tab.texts(css("h2")) == ["Marula Bend"] and tab.texts(css(".name-tag")) == ["Marula Bend"]

  for position in 1..=2 { tickle_awake(tab, position) }
  expect tab.texts(css(".news")) == ["Amara the alpha proposes a hunt."]
  expect tab.texts(css(".votes")) == ["2 votes, and 3 needed"]
  expect tab.count(css(".pips i")) == 3 and tab.count(css(".pips .cast")) == 2
  expect tab.texts(css(".dog.voted")) == ["Amara alpha voted", "Farai alpha voted"]

  tickle_awake(tab, 3)
  expect tab.texts(css(".news")) == ["Amara the alpha has the votes."]
  tab.click("Hurry")
  expect becomes_true(2s, () => tab.has_text(css(".news"), "hunters are after the antelope."))
  expect tab.count(css(".dog.babysitting")) >= 1

  expect becomes_true(60s, () => tab.has_text(css(".news"), "Pups eat first"))
  expect becomes_true(5s, () => tab.count(css(".haul span.carried")) == 0)
  [haul, pups, babysitters, hunters] =
    numbers_in(tab.texts(css(".haul"))[0]) else panic("no shares")
  expect haul == pups + babysitters + hunters and haul > 50
}

test "following a pack brings its den back to the middle, until the plain is dragged" {
  set_time_limit(8m)
  tab = open_paused(1000, 700)
  middle = tab.bounding_box(css(".name-tag")).x
  tab.click("Follow")
  tab.press_in(css("canvas"), "left")
  expect tab.attribute("Follow", "aria-pressed") == "false"
  expect tab.bounding_box(css(".name-tag")).x > middle + 90.0

  tab.click("Follow")
  wait(3s)
  expect tab.bounding_box(css(".name-tag")).x.is_near(middle, 1.0)
}
