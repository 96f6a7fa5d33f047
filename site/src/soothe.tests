// What comes of soothing the dogs of the first pack, Marula Bend.
import shading { vec2 }
import ./session { Session }
import ./sim/pack { set_bellies }
import ./sim/plain { lookout }
import ./sim/timing { cut_rally_short }
import ./sim/world { change_first_pack, set_herd }
import ./testing/marula_bend {
  amara, farai, finish_rally, kagiso, lone_pack, moyo, odi, open_rally, pili, run_fed_for, soothe,
  step_fed, tickle, wake,
}
import ./testing/notes { diary_lines }
import ./testing/steps { usual_step }
import ./testing/visits { drag_tool, run_for }

fn tile_label(session: Session, dog: Size) -> Text { session.report().dogs[dog].doing.label }

test "a dog lies down without a sneeze, and sleeps for twenty seconds with a herd in plain sight" {
  var session = lone_pack()
  set_herd(edit session.world, lookout + vec2(0, 30))
  wake(edit session, moyo)
  (dog, sneezes) = (copy session.world.packs[0].dogs[moyo], session.world.marks.sneezes.size)
  expect session.report().news == "Resting, with 8 of 13 asleep."
  expect session.apply(:soothe(:place(dog.chest(), 0.1))) == "Moyo settles down to sleep."
  expect tile_label(session, moyo) == "soothed" and session.world.marks.sneezes.size == sneezes
  expect session.report().news == "Resting, with 9 of 13 asleep."

  drag_tool(edit session, lookout, [:lead_herd(lookout + vec2(0, 10))])
  run_fed_for(edit session, 19)
  sleeper = copy session.world.packs[0].dogs[moyo]
  expect tile_label(session, moyo) == "soothed" and sleeper.mood.temptation > 0.5
  expect sleeper.body.at == dog.body.at and sleeper.stance < 0.01 and sleeper.since_sneeze > 19
  run_fed_for(edit session, 2)
  expect tile_label(session, moyo) != "soothed"
}

test "soothing a sleeper starts its twenty seconds afresh, and then it wakes when it likes" {
  var session = lone_pack()
  expect tile_label(session, pili) == "asleep" and soothe(edit session, pili) == "Pili sleeps on."
  run_fed_for(edit session, 15)
  expect soothe(edit session, pili) == "Pili sleeps on."
  run_fed_for(edit session, 19)
  expect tile_label(session, pili) == "soothed"
  run_fed_for(edit session, 2)
  expect tile_label(session, pili) == "asleep"
  while tile_label(session, pili) == "asleep" { step_fed(edit session) }
}

test "a soothing ends on the step that completes its twenty seconds, at either pace" {
  for speed in [1, 4] {
    var session = lone_pack(), steps = 0
    _ = soothe(edit session, pili)
    while tile_label(session, pili) == "soothed" {
      step_fed(edit session, seconds: usual_step * F32(speed))
      steps += 1
    }

    expect steps * speed == 20 * 60
  }
}

test "a tickle wakes a soothed dog for good, and it takes another to call a rally" {
  var session = lone_pack()
  _ = soothe(edit session, moyo)
  run_fed_for(edit session, 5)
  expect tickle(edit session, moyo) == "A sneeze in your sleep isn't a vote. But Moyo is awake now."
  expect tile_label(session, moyo) == "not hungry" and session.report().tally is none
  expect tickle(edit session, moyo) == "Moyo the yearling calls a rally, and needs 8 votes."
}

test "an alpha comes up short when the other eight grown dogs are soothed" {
  var session = Session()
  run_for(edit session, 40)
  for dog in [amara, farai] { wake(edit session, dog) }
  for dog in 2..10 { _ = soothe(edit session, dog) }
  for dog in [amara, farai] { _ = tickle(edit session, dog) }

  opened = session.world.time
  while session.report().tally is not none {
    session.step(usual_step)
    expect session.report().dogs[2..10].all(dog => dog.doing is :soothed)
  }

  expect 10.0 <= session.world.time - opened < 10.3
  expect diary_lines(session.notebook.diaries[0])[0]
    == ["Day 1, noon: Amara the alpha, failed with 2 votes (3 needed), nudged", "Amara, Farai"]
}

// A starving pack has just gone after a herd that's far off, and left some sleepers behind.
fn on_a_hunt() -> Session {
  var session = lone_pack()
  set_herd(edit session.world, lookout + vec2(0, 45))
  open_rally(edit session, [amara, farai, kagiso])
  change_first_pack(edit session.world, (edit pack) => cut_rally_short(edit pack.timing))
  finish_rally(edit session)
  change_first_pack(edit session.world, (edit pack) => set_bellies(edit pack, 0))
  session
}

// How many steps it is until the card has this news.
fn steps_until(take session: Session, news: Str) -> Int {
  for step in 0..60 * 60 {
    if session.report().news == news { return step }
    session.step(usual_step)
  }

  panic("that news never came")
}

test "a soothed pup sleeps into the meal, and wakes at its first mouthful" {
  var session = on_a_hunt()
  for _ in 0..steps_until(copy session, "Pups eat first, and then babysitters.") - 8 * 60 {
    session.step(usual_step)
  }

  expect session.report().news == "The hunters are bringing meat home."
  _ = soothe(edit session, odi)
  tapped = session.world.time
  while session.world.packs[0].larder.portions[odi].served == 0 {
    expect tile_label(session, odi) == "soothed"
    session.step(usual_step)
  }

  expect tile_label(session, odi) == "playing" and 7.5 < session.world.time - tapped < 10.0
}

fn expect_refusal(session: Session, dog: Size, remark: Str) {
  var after = copy session
  expect soothe(edit after, dog) == remark and after.report() == session.report()
  expect after.world.packs[0].council == session.world.packs[0].council
  expect after.notebook == session.notebook
}

test "a tap on a dog that the pack needs awake changes nothing, and the remark says why" {
  var session = lone_pack()
  open_rally(edit session, [amara, farai])
  expect_refusal(session, amara, "Amara has voted, and won't sleep during the rally.")
  expect_refusal(session, farai, "Farai has voted, and won't sleep during the rally.")

  session = on_a_hunt()
  expect_refusal(session, amara, "Amara is out on the hunt, and won't sleep.")
  while tile_label(session, amara) == "hunting" { session.step(0.05) }
  expect_refusal(session, amara, "Amara has only just come home, and won't sleep yet.")
}

test "any babysitter can be soothed but the last one that's awake" {
  var session = on_a_hunt()
  :away(_, sitter) = copy session.world.packs[0].council.stage else panic("the pack stayed")
  name = session.report().dogs[sitter].name
  expect_refusal(session, sitter, "{name} is the only babysitter awake, and won't sleep.")

  expect tile_label(session, moyo) == "asleep"
  wake(edit session, moyo)
  expect soothe(edit session, sitter) == "{name} settles down to sleep."
  expect tile_label(session, sitter) == "soothed" and tile_label(session, moyo) == "babysitting"
  expect_refusal(session, moyo, "Moyo is the only babysitter awake, and won't sleep.")
}

test "a tap turns the card to its dog's pack, whatever comes of it, unless it misses" {
  var session = Session()
  for k in 0..session.world.packs.size {
    _ = session.apply(:soothe(:place(session.world.packs[k].dogs[0].chest(), 0.01)))
    expect session.watched == k
  }

  before = session.report()
  expect session.apply(:soothe(:place(plain.size * 2, 1))) == "There's no dog there to soothe."
  expect session.report() == before
}
