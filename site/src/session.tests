import shading { vec2 }
import ./art/figures
import ./art/shapes { Window }
import ./sim/dice { Dice }
import ./sim/plain
import ./sim/world { DogAddress, clear_around_first_pack }
import ./testing/steps { hurried_step, usual_step }
import ./testing/visits { drag_tool, expect_news, meddle, run_for, since_arrival }

test "tickling a dog turns the viewer's attention to its pack" {
  var session = Session()
  expect session.apply(:tickle(:place(session.world.packs[9].dogs[0].chest(), 0.1))) is not none
  expect session.watched == 9
  expect session.apply(:tickle(:tile(DogAddress { pack: 4, dog: 0 }))) is not none
  expect session.watched == 4
}

test "a dog that's tickled at the edge of the screen keeps its pack on the card" {
  var session = Session()
  pack = session.world.packs[0]
  westmost = pack.dogs.min_by(dog => dog.body.at.x) else panic("the pack is empty")
  (den, chest) = (pack.den.at, westmost.chest())

  // The screen is just under 55 meters wide.
  camera = Camera(chest - vec2(27, 0))
  expect camera.shows(chest) and not camera.shows(den)
  _ = session.apply(:tickle(:place(chest, 0.1)))
  session.look_through(camera)
  expect session.watched == 0
}

test "whichever dog on the screen is tickled, at home or hunting, the card shows its pack" {
  var session = Session(), dice = Dice(1), tickles = 0
  for _ in 0..40 {
    var camera = Camera(plain.anywhere(edit dice))
    camera.zoom_by(F64(dice.between(0.7, 3)))
    chests = session.world.packs.map(pack => pack.dogs.map(dog => dog.chest()))
    for k, pack in chests {
      for chest in pack.filter(chest => camera.shows(chest)) {
        _ = session.apply(:tickle(:place(chest, 0.01)))
        session.look_through(camera)
        expect session.report().name == words.pack_name(k)
        tickles += 1
      }
    }
  }

  expect tickles > 300
}

test "attention stays on a pack until it's out of sight" {
  var session = Session()
  session.look_through(Camera(plain.lookout + 15))
  expect session.watched == 0

  far = session.world.packs.find_where(pack => (pack.den.at - plain.size / 3).length() < 30)
    else panic("no den")
  session.look_through(Camera(session.world.packs[far].den.at))
  expect session.watched == far
}

test "finding a rally turns to another pack that has one" {
  var session = Session()
  expect session.apply(:find_rally) is none
  expect session.watched != 0 and session.report().tally is not none
}

test "finding a rally says so when no other pack has one" {
  var session = lone_visit()
  expect session.apply(:find_rally) == "No rally is starting just now. A tickle might help."
}

test "a tickle that misses says so" {
  var session = Session()
  expect session.apply(:tickle(:place(plain.size * 2, 1))) == "There's no nose there to tickle."
}

test "the viewer's first ten seconds show a rally that sends a pack off" {
  var session = Session()
  expect session.world.packs[0].council.stage is :resting
  run_for(edit session, 10)
  expect session.world.packs[0].hunt is not none
}

test "a drag leads the calm herd that was nearest to where it began, however far it jumps" {
  var session = Session(), dice = Dice(1)
  for _ in 0..200 {
    (press, to) = (plain.anywhere(edit dice), plain.inside(plain.anywhere(edit dice)))
    drag_tool(edit session, press, [:lead_herd(to)])

    calm = session.world.herds.filter_map(herd => if herd.fright == 0 { herd.at } else { none })
    led = session.world.herds.filter_map(herd => if herd.lead?.to == to { herd.at } else { none })
    expect led == [calm.min_by(at => (at - press).length()) else panic("every herd is bolting")]
  }
}

// Drags with Antelope between two pixels, after Show all, and returns which herd is led.
fn lead_across(edit session: Session, from: (F64, F64), to: (F64, F64)) -> Size {
  var camera = Camera(plain.lookout)
  camera.zoom_by(0.0)
  (press, place) = (camera.place_under(from.0, from.1), camera.place_under(to.0, to.1))
  drag_tool(edit session, press, [:lead_herd(place)], camera: camera)
  session.world.herds.find_where(herd => herd.lead is not none) else panic("no herd is led")
}

test "a herd that's led 264 meters to Marula Bend arrives" {
  var session = Session(), closest = F32.infinity()
  k = lead_across(edit session, (141.0, 385.0), (912.0, 397.0))
  place = copy session.world.herds[k].lead?.to else panic("it was just led")
  expect (session.world.herds[k].at - place).length().is_near(264, 1)
  for _ in 0..25 * 60 {
    session.step(usual_step)
    closest = min(closest, (session.world.herds[k].at - place).length())
  }

  expect closest < 2
}

// How large the sweet grass is drawn, if there is any.
fn grass_scale(session: Session) -> F32? {
  window = Window { camera: Camera(plain.lookout).view(), pixel: 1 }
  for figure in figures.in_window(session.world, window) {
    if figure is :landmark(grass) and grass.kind is :sweet_grass { return grass.scale }
  }

  none
}

test "its sweet grass stays whole until the herd has come, and withers as the lead ends" {
  var session = Session()
  k = lead_across(edit session, (141.0, 385.0), (912.0, 397.0))
  place = copy session.world.herds[k].lead?.to else panic("it was just led")
  while (session.world.herds[k].at - place).length() > 2 { session.step(usual_step) }
  expect since_arrival(session).is_near(20.9, 0.1)
  while grass_scale(session) == 1 { session.step(usual_step) }
  expect since_arrival(session).is_near(22.35, 0.1)
  while grass_scale(session) is some(scale) {
    expect F64(scale).is_near(23.35 - since_arrival(session), 0.1)
    expect session.world.herds[k].is_following_lead()
    session.step(usual_step)
  }

  expect since_arrival(session).is_near(23.35, 0.1)
  expect not session.world.herds[k].is_following_lead()
}

test "leading away the herd that a pack is after foils its hunt" {
  var session = Session()
  k = lead_across(edit session, (674.0, 25.0), (1170.0, 25.0))
  leadwood_end = session.pack_numbers().first_where(n => words.pack_name(n) == "Leadwood End")
    else panic("no pack has that name")
  hunt = copy session.world.packs[leadwood_end].hunt else panic("the pack is at home")
  expect hunt.hunters.size == 9 and hunt.phase is :chasing(quarry, _) and quarry == k

  var told = copy session
  expect_news(edit told, leadwood_end, [
    (24.5, "The antelope got away."),
    (54.2, "The hunters are home."),
    (56.5, "Resting"),
  ])

  // They pass up the other herds, and are in among this one when their time runs out.
  var chased = hunt.age, gap: F32 = 0
  for _ in 0..26 * 60 {
    session.step(usual_step)
    outing = session.world.packs[leadwood_end].hunt else panic("the hunt has ended")
    :chasing(still, _) = outing.phase else continue
    expect still == k
    (chased, gap) = (outing.age, (session.world.herds[k].at - outing.front).length())
  }

  expect chased.is_near(25, 0.3) and gap < 10 and session.world.herds[k].can_spare_one()
  expect PackReport.of(session.world.packs[leadwood_end], leadwood_end).news
    == "The antelope got away."
}

// A visit to a plain that has only its first pack.
pub fn lone_visit() -> Session {
  var world = World(seed, luck: luck)
  clear_around_first_pack(edit world)
  Session { world, notebook: Notebook(1) }
}

// How many rallies close in a hurried day, and a checksum of when, where and how each one does.
fn rallies_of_a_day(is_meddling: Bool) -> (Int, Int) {
  var session = Session(), dice = Dice(1), rallies = 0, checksum = 0
  for step in 0..180 * 15 {
    if is_meddling and step % 15 == 0 { _ = meddle(edit session, edit dice) }
    were_open = session.world.packs.map(pack => pack.council.stage is :rallying(_))
    session.step(hurried_step)
    for k, pack in session.world.packs {
      if not were_open[k] or pack.council.stage is :rallying(_) { continue }
      has_left = if pack.hunt is none { 0 } else { 1 }
      rallies += 1
      checksum = (checksum * 31 + step * 1000 + k * 2 + has_left) % 1_000_000_007
    }
  }

  (rallies, checksum)
}

// These figures pin down what the dogs do all day, so they catch anything that disturbs the plain
// or its dice by accident, as a notebook that did more than watch would. Only a change that's meant
// to alter what the dogs do should need new ones.
test "watching changes nothing, so a day's rallies close at known moments" {
  set_time_limit(5m)
  expect rallies_of_a_day(is_meddling: false) == (783, 726906187)
  expect rallies_of_a_day(is_meddling: true) == (803, 580871220)
}
