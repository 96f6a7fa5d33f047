// Which rallies of the first pack, Marula Bend, count as nudged.
import shading { vec2 }
import ../camera { Camera }
import ../session { Session }
import ../sim/plain { lookout }
import ../sim/world { change_first_pack, scare_herds, set_clouds, set_herd }
import ../testing/marula_bend {
  amara, finish_rally, lone_pack, moyo, odi, open_rally, pili, run_fed_for, soothe, tickle, wake,
}
import ../testing/notes { diary_lines, table_cells }
import ../testing/steps { usual_step }
import ../testing/visits { drag_tool }

fn tickle_sleeper(edit session: Session, dog: Size) {
  change_first_pack(edit session.world, (edit pack) => pack.doze(dog))
  expect session.world.packs[0].is_asleep(dog)
  _ = tickle(edit session, dog)
}

fn finish_nudged(edit session: Session) -> Bool {
  finish_rally(edit session)
  session.notebook.diaries[0].entries[0].occasion.is_nudged
}

// The rally opens after so many seconds, and fails ten seconds after that.
fn is_nudged_after(take session: Session, seconds: Int) -> Bool {
  run_fed_for(edit session, seconds)
  open_rally(edit session, [amara])
  finish_nudged(edit session)
}

test "a rally that's tickled into being is nudged, and has no hunt if it fails" {
  var session = lone_pack()
  run_fed_for(edit session, 55)
  wake(edit session, moyo)
  _ = tickle(edit session, moyo)
  tickle_sleeper(edit session, pili)
  expect table_cells(session.notebook)[7] == "none yet"
  finish_rally(edit session)
  expect diary_lines(session.notebook.diaries[0])
    == [["Day 1, noon: Moyo the yearling, failed with 1 vote (8 needed), nudged", "Moyo"]]
  expect table_cells(session.notebook)[6..8] == ["none yet", "0 of 1, 0%"]
  expect session.world.marks.rings.last()?.rank == :yearling
}

test "a tickle nudges a rally that opens within twenty seconds, unless it's a pup's" {
  for (dog, seconds, is_nudged) in [(pili, 19, true), (pili, 21, false), (odi, 1, false)] {
    var session = lone_pack()
    tickle_sleeper(edit session, dog)
    expect is_nudged_after(session, seconds) == is_nudged
  }
}

test "so does soothing a grown dog, from the moment of the tap and not for as long as it sleeps" {
  for (dog, seconds, is_nudged) in [(pili, 19, true), (pili, 21, false), (odi, 0, false)] {
    var session = lone_pack()
    _ = soothe(edit session, dog)
    expect is_nudged_after(session, seconds) == is_nudged
  }
}

test "soothing a dog nudges the rally that's open, but a tap that's refused doesn't" {
  for (dog, is_nudged) in [(pili, true), (amara, false)] {
    var session = lone_pack()
    open_rally(edit session, [amara])
    _ = soothe(edit session, dog)
    expect finish_nudged(edit session) == is_nudged
  }
}

test "a tickle just after a rally closes is too late for that one, and can nudge the next two" {
  var session = lone_pack()
  open_rally(edit session, [amara])
  finish_rally(edit session)
  tickle_sleeper(edit session, pili)
  for _ in 0..3 {
    run_fed_for(edit session, 3)
    open_rally(edit session, [amara])
    finish_rally(edit session)
  }

  expect session.notebook.diaries[0].entries.map(entry => entry.occasion.is_nudged)
    == [false, true, true, false]
}

// Vusi calls a rally at about 94.5 seconds into a real visit. `touch` is called at each whole
// second from 96, and this returns the second that the rally closed, and its entry.
fn vusis_rally(touch: fn(edit Session, Int)) -> (F64, Text) {
  var session = Session(), steps = 0
  while steps < 96 * 60 or session.world.packs[0].council.stage is :rallying(_) {
    if steps >= 96 * 60 and steps % 60 == 0 { touch(edit session, steps / 60) }
    session.step(usual_step)
    steps += 1
  }

  (F64(steps) / 60.0, diary_lines(session.notebook.diaries[0])[0][0])
}

test "waking a pup again and again doesn't hold a rally open" {
  set_time_limit(2m)
  (closed, entry) = vusis_rally((edit session, second) => if second % 3 == 0 {
    _ = soothe(edit session, odi)
    _ = tickle(edit session, odi)
  })

  expect closed.is_near(104.5, 0.3)
  expect entry == "Day 1, afternoon: Vusi the adult, failed with 1 vote (6 needed)"
}

test "waking a grown dog leaves a rally four seconds, and nudges it" {
  set_time_limit(2m)
  (closed, entry) = vusis_rally((edit session, second) => if second == 103 {
    expect session.world.packs[0].is_asleep(amara)
    _ = tickle(edit session, amara)
  })

  expect closed.is_near(107.0, 0.3)
  expect entry == "Day 1, dusk: Vusi the adult, failed with 3 votes (6 needed), nudged"
}

fn with_cloud_at(offset: Vec2) -> Session {
  var session = lone_pack()
  set_clouds(edit session.world, [Cloud { at: lookout + offset, radius: 10, seed: 0 }])
  session
}

test "a cloud nudges an open rally if the viewer brings its shadow over the middle of the den" {
  for (meters, is_nudged) in [(0.0, true), (9.5, true), (11.5, false)] {
    var session = with_cloud_at(vec2(60, 0))
    open_rally(edit session, [amara])
    run_fed_for(edit session, 5)
    drag_tool(edit session, lookout, [:pull_cloud(lookout + vec2(F32(meters), 0))])
    expect finish_nudged(edit session) == is_nudged
  }
}

test "a cloud that came by itself is no touch, and nor is one that the wind has taken back" {
  expect not is_nudged_after(with_cloud_at(vec2(-3, 0)), 1)

  // It's held for forty seconds, and its shadow is still on the den long after that.
  for (seconds, is_nudged) in [(59, true), (61, false)] {
    var session = with_cloud_at(vec2(-60, 0))
    drag_tool(edit session, lookout, [:pull_cloud(lookout - vec2(8, 0))])
    expect is_nudged_after(session, seconds) == is_nudged
  }
}

fn with_herd_at(offset: Vec2) -> Session {
  var session = lone_pack()
  set_herd(edit session.world, lookout + offset)
  session
}

test "a herd nudges an open rally if the viewer leads it to within 14 meters of the den" {
  for (meters, is_nudged) in [(10.0, true), (13.8, true), (14.2, false)] {
    var session = with_herd_at(vec2(0, 40))
    open_rally(edit session, [amara])
    drag_tool(edit session, lookout, [:lead_herd(lookout + vec2(0, F32(meters)))])
    expect finish_nudged(edit session) == is_nudged
  }
}

test "a herd that came by itself is no touch, and nor is one that has stopped following" {
  expect not is_nudged_after(with_herd_at(vec2(0, 5)), 0)

  // It follows for fifteen seconds.
  for (seconds, is_nudged) in [(34, true), (36, false)] {
    var session = with_herd_at(vec2(0, 40))
    drag_tool(edit session, lookout, [:lead_herd(lookout)])
    expect is_nudged_after(session, seconds) == is_nudged
  }
}

test "a herd that bolts past the den isn't following, even while the viewer goes on dragging" {
  var session = with_herd_at(vec2(0, 13))
  _ = session.apply(:drag(:take_hold(lookout, Camera(lookout).view())))
  for _ in 0..3 { scare_herds(edit session.world, lookout) }
  _ = session.apply(:drag(:lead_herd(lookout + vec2(0, 60))))
  expect not is_nudged_after(session, 0)
}

test "a herd that's led away from the very edge of its reach has still touched the pack" {
  var session = with_herd_at(vec2(0, 13.9))
  drag_tool(edit session, lookout, [:lead_herd(lookout + vec2(0, 60))])
  expect is_nudged_after(session, 0)
}
