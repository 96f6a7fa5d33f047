// The diary of the first pack, Marula Bend.
import shading { vec2 }
import ../session { Session }
import ../sim/pack { Pack }
import ../sim/plain
import ../sim/world { set_herd }
import ../testing/marula_bend {
  amara, chipo, farai, finish_rally, kagiso, lone_pack, moyo, open_rally, sefu, step_fed,
}
import ../testing/notes { diary_lines }
import ./wording

fn hunts(session: Session) -> List<Text?> { session.notebook.diaries[0].entries.map(wording.hunt) }

fn hold_rally(edit session: Session, dogs: [Size]) {
  open_rally(edit session, dogs)
  finish_rally(edit session)
}

fn finish_hunt(edit session: Session, bellies: List<Size>? = none) {
  while session.world.packs[0].hunt is not none {
    expect hunts(session)[0] == "Still out"
    step_fed(edit session, bellies: bellies)
  }
}

// Tries the hunt with one luck after another, until the antelope comes to 135 mouthfuls and nobody
// makes more room by digesting at the wrong moment.
fn finish_usual_hunt(edit session: Session, bellies: List<Size>, shares: List<Size>) {
  for luck in 0..5000 {
    var trial = copy session
    set_herd(edit trial.world, plain.lookout + vec2(0, 30), luck: u32(luck))
    finish_hunt(edit trial, bellies: bellies)
    meal = trial.report().shares else continue
    if meal.haul + meal.left == 135 and [meal.pups, meal.babysitters, meal.hunters] == shares {
      session = trial
      return
    }
  }

  panic("no antelope was the usual size")
}

// There's room for 13 in the pups, 6 in the dogs at home and 7 in the hunters.
fn nearly_full(pack: Pack) -> List<Size> {
  sitter = pack.ids().find_where(id => not pack.is_hunting(id))
  grown: List<Size> =
    List.filled_by(10, id => if id == kagiso { 23 } else if id == sitter { 4 } else { 30 })
  grown + [0, 7, 30]
}

test "an entry is written when its rally closes, and keeps the meal of its own hunt" {
  set_time_limit(2m)
  var session = lone_pack()
  set_herd(edit session.world, plain.lookout + vec2(0, 30))
  hold_rally(edit session, [kagiso, sefu, sefu, farai, chipo, amara])
  first = "Day 1, dawn: Kagiso the elder, carried with 5 votes (4 needed)"
  voters = "Kagiso, Sefu, Farai, Chipo, Amara"
  expect diary_lines(session.notebook.diaries[0]) == [[first, voters, "Still out"]]

  finish_usual_hunt(edit session, nearly_full(session.world.packs[0]), [13, 6, 7])
  meal = "26 bites: pups 13, sitters 6, hunters 7, and 109 left at the kill"
  expect diary_lines(session.notebook.diaries[0]) == [[first, voters, meal]]

  set_herd(edit session.world, plain.lookout - vec2(300, 0))
  hold_rally(edit session, [amara, farai, kagiso])
  finish_hunt(edit session)
  expect hunts(session) == ["Came back with nothing", meal]
  expect session.report().shares?.haul == 26

  hold_rally(edit session, [amara, farai, kagiso])
  finish_usual_hunt(edit session, List.filled(13, 30), [0, 0, 0])
  no_room = "0 bites: pups 0, sitters 0, hunters 0, and 135 left at the kill"
  expect hunts(session) == [no_room, "Came back with nothing", meal]
  expect diary_lines(session.notebook.diaries[0])[2] == [first, voters, meal]
}

test "a diary counts every rally, and lists the latest eight, newest first" {
  var session = lone_pack()
  for proposer in [1, 0, 3, 4, 0, 5, 6, 1, 7, 8] {
    // Just the two alphas find supporters.
    dogs: List<Size> = if proposer <= farai { [proposer, kagiso, sefu] } else { [proposer] }
    hold_rally(edit session, dogs)
    finish_hunt(edit session)
  }

  diary = session.notebook.diaries[0]
  expect wording.total(diary.total) == "4 of 10 rallies carried"
  expect diary.entries.map(entry => entry.verdict.rally.proposer) == [8, 7, 1, 6, 5, 0, 4, 3]
}

test "an entry has the day and the period of its den when the rally closed" {
  var session = lone_pack()
  for opening in [127.0, 168.0, 250.0] {
    while session.world.time < opening { step_fed(edit session) }
    hold_rally(edit session, [moyo])
  }

  // Dawn comes to this den at 176.5 seconds, and to the middle of the plain at 180.
  expect diary_lines(session.notebook.diaries[0]).map(entry => entry[0].cut(':').0)
    == ["Day 2, noon", "Day 2, dawn", "Day 1, dusk"]
}
