import ../rules/council { Rally }
import ../session { Session }
import ../sim/plain
import ../testing/notes { table_cells }
import ../testing/steps { hurried_step }
import ./wording

fn record_some(edit notebook: Notebook, rank: Rank, carried: Size, closed: Size, is_nudged: Bool) {
  for k in 0..closed {
    verdict = Verdict { rally: Rally { proposer: 0, threshold: 3 }, rank, is_carried: k < carried }
    notebook.record(k % 2, verdict, Occasion { day: 1, period: :dawn, is_nudged })
  }
}

test "each rally is in its own cell of the table, in the last row, and in its pack's total" {
  var notebook = Notebook(2)
  record_some(edit notebook, :alpha, 1, 8, false)
  record_some(edit notebook, :alpha, 2, 3, true)
  record_some(edit notebook, :yearling, 0, 4, false)
  expect table_cells(notebook) == [
    "1 of 8, 13%", "2 of 3, 67%",
    "none yet", "none yet",
    "none yet", "none yet",
    "0 of 4, 0%", "none yet",
    "1 of 12, 8%", "2 of 3, 67%",
  ]
  expect notebook.diaries.map(diary => wording.total(diary.total))
    == ["2 of 8 rallies carried", "1 of 7 rallies carried"]
}

test "the notebook is empty on arrival, and counts a rally that was open but not a hunt that was out" {
  var session = Session()
  expect table_cells(session.notebook) == List.filled(10, "none yet")
  expect session.notebook.diaries.all(diary => wording.total(diary.total) == "No rallies yet")

  rallying = session.world.packs.find_where(pack => pack.council.stage is :rallying(_))
    else panic("no rally is open")
  while session.world.packs[rallying].council.stage is :rallying(_) { session.step(0.1) }
  expect session.notebook.diaries[rallying].entries.map(entry => entry.occasion.is_nudged)
    == [false]

  session = Session()
  laden =
    session.world.packs.find_where(pack => pack.larder.carried() > 0) else panic("nobody has meat")
  while session.world.packs[laden].hunt is not none { session.step(0.1) }
  expect session.notebook.diaries[laden].entries.is_empty()
  expect wording.total(session.notebook.diaries[laden].total) == "No rallies yet"
}

// This is the table of a day that nobody touches. Soothing mustn't sway any dog, or roll the
// plain's dice, until a tap has sent one to sleep.
test "a day in which no dog is soothed gives the table of an untouched plain" {
  set_time_limit(5m)
  var session = Session()
  _ = session.apply(:soothe(:place(plain.size * 2, 1)))
  for _ in 0..180 * 15 { session.step(hurried_step) }
  expect table_cells(session.notebook) == [
    "124 of 168, 74%", "none yet",
    "81 of 114, 71%", "none yet",
    "121 of 294, 41%", "none yet",
    "45 of 207, 22%", "none yet",
    "371 of 783, 47%", "none yet",
  ]
}
