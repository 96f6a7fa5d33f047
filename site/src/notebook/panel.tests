import test_tabs { BrowserTab, becomes_true, css, open_tab, wait }
import ../session { Session }
import ../testing/layout { expect_clear, is_within, phones, window_of }
import ../testing/notes { diary_lines, table_cells }
import ../testing/steps { hurried_step }
import ../testing/tabs { open_paused, tile }
import ../testing/viewer { has_dot_of }

with test_tabs

fn table(tab: BrowserTab) -> List<Text> { tab.texts(css(".notebook td:not(:first-child)")) }

fn entries(tab: BrowserTab) -> List<Text> { tab.texts(css(".diary p")) }

fn entries_of(session: Session, pack: Size) -> List<Text> {
  diary_lines(session.notebook.diaries[pack], pack: pack)
    .flat_map(entry => [entry[0], "Voters: {entry[1]}"] + entry[2..])
}

test "the help lists the notebook's key" {
  tab = open_tab("/")
  tab.press("?")
  expect tab.has_text(css(".shortcuts"), "Notebook")
}

test "the button and N toggle the notebook, which is empty on arrival and then follows the plain" {
  set_time_limit(32m)
  tab = open_paused(800, 530)
  expect not tab.is_visible(css(".notebook"))
  tab.click("Notebook")
  expect tab.attribute("Notebook", "aria-pressed") == "true"
  expect tab.texts(css(".notebook th")) == ["Proposer", "Left alone", "Nudged"]
  expect tab.texts(css(".notebook td:first-child")) == [
    "alpha needs 3 votes",
    "elder needs 4 votes",
    "adult needs 6 votes",
    "yearling needs 8 votes",
    "All",
  ]
  for at, rank in Rank.all[..4] {
    expect has_dot_of(tab, ".notebook tbody tr:nth-child({at + 1})", rank)
  }

  expect table(tab) == List.filled(10, "none yet")
  expect tab.texts(css(".notebook header > *")) == ["Marula Bend", "No rallies yet"]

  tab.click("Pause")
  expect becomes_true(10s, () => tab.texts(css(".total")) == ["1 of 1 rally carried"])
  expect entries(tab) == [
    "Day 1, dawn: Kagiso the elder, carried with 5 votes (4 needed)",
    "Voters: Kagiso, Sefu, Chipo, Farai, Hasani",
    "Still out",
  ]
  expect has_dot_of(tab, ".diary", :elder)

  tab.click("Hurry")
  expect becomes_true(20s, () => tab.texts(css(".hunt")) != ["Still out"])
  expect tab.texts(css(".haul p")) == tab.texts(css(".hunt")).map(meal => "Last meal, {meal}")
  tab.press("n")
  expect not tab.is_visible(css(".notebook"))
}

test "a tickle's twenty seconds don't run while the plain is paused" {
  set_time_limit(32m)
  tab = open_paused(800, 530)
  tab.press("n")
  expect tab.texts(tile(4)) == ["Pili adult asleep"]
  tab.click(tile(4))
  tab.set_frame_rate(1)
  wait(1m)
  tab.set_frame_rate(15)
  tab.click("Hurry")
  expect becomes_true(7s, () => tab.count(css(".verdict")) == 1)
  expect tab.texts(css(".verdict"))[0].ends_with(", nudged")
}

fn hurry_through_a_day(is_open: Bool, tool: Str) -> BrowserTab {
  tab = open_paused(800, 530)
  tab.click(tool)
  if is_open { tab.press("n") }
  tab.press("h")
  wait(47s)
  tab.press("p")
  wait(200ms)
  if not is_open { tab.press("n") }
  tab
}

// Nor does it matter that Soothe is chosen, so long as no dog is tapped.
test "a whole day gives the same notebook whether it's open or shut, and it turns to a new pack" {
  set_time_limit(96m)
  shut = hurry_through_a_day(is_open: false, tool: "Soothe")
  (figures, diary) = (table(shut), entries(shut))
  shut.close()
  tab = hurry_through_a_day(is_open: true, tool: "Tickle")
  expect table(tab) == figures and entries(tab) == diary

  // A late frame costs the page a step, so the twin has to find the moment where it stopped.
  var twin = Session(), steps = 0
  while table_cells(twin.notebook) != figures {
    twin.step(hurried_step)
    steps += 1
    expect steps <= 47 * 60
  }

  expect steps >= 180 * 15 and diary == entries_of(twin, 0)
  track = tab.bounding_boxes(css(".track"))[0].width
  bars = tab.bounding_boxes(css(".track i"))
    .map(bar => (bar.width / track * 100.0).round().to_int_clamped())
  expect bars
    == (twin.notebook.rows[..] + [twin.notebook.all()]).filter_map(row => row.left_alone.percent())

  tab.click("Find a rally")
  wait(200ms)
  expect twin.apply(:find_rally) is none and table(tab) == figures
  expect tab.texts(css(".notebook header > *"))
    == [words.pack_name(twin.watched), wording.total(twin.notebook.diaries[twin.watched].total)]
  expect entries(tab) == entries_of(twin, twin.watched) and entries(tab) != diary
}

// Moyo is tickled into one rally after another, until the diary is full.
fn open_with_full_diary() -> BrowserTab {
  tab = open_paused(800, 530)
  tab.press("n")
  tab.press("h")
  while tab.count(css(".diary li")) < 8 {
    for _ in 0..2 { tab.click(tile(8)) }
    wait(1s)
  }

  tab.press("p")
  wait(200ms)
  tab
}

test "at any size the notebook keeps clear, scrolls to its end, and leaves the card as it was" {
  set_time_limit(128m)
  tab = open_with_full_diary()
  tab.resize(1280, 800)
  expect is_within(
    tab.bounding_box(css(".diary li:last-child")),
    tab.bounding_box(css(".notebook")),
  )
  tab.press("n")
  tab.resize(390, 844)
  tab.click("Dogs")

  edges = [
    (479, 320), (480, 520), (480, 521), (700, 390), (701, 390), (920, 521), (921, 320), (1280, 800),
  ]
  for (across, down) in phones[..] + edges {
    tab.resize(across, down)
    tab.scroll_by(css(".pack"), 0.0, 40.0)
    tiles = tab.bounding_boxes(css(".pack, .dog"))
    tab.click("Notebook")
    expect_clear(tab, ".notebook", window_of(across, down))
    notebook = tab.bounding_box(css(".notebook"))
    expect tab.is_visible(css(".pack")) == (across > 700)
    expect across <= 700 or not tab.bounding_box(css(".pack")).overlaps(notebook)

    tab.scroll_by(css(".notebook"), 0.0, 2000.0)
    expect is_within(tab.bounding_box(css(".diary li:last-child")), notebook)
    tab.click("Notebook")
    expect tab.bounding_boxes(css(".pack, .dog")) == tiles
  }
}
