// A pack's round of resting, rallying and hunting. Its council says which it's doing.
import ../rules/council { has_same_ranks }
import ./carcass { Carcass }
import ./dice { Dice }
import ./event { Event, Verdict, has_closed, is_later, is_told }
import ./herd { Herd }
import ./hunt { Hunt }
import ./marks { Marks }
import ./meal
import ./neighbors
import ./pack { Pack }
import ./rally
import ./rest
import ./weather { Weather }

pub fn step(
  edit pack: Pack,
  weather: Weather,
  edit herds: [Herd],
  edit marks: Marks,
  edit dice: Dice,
  seconds: F32,
) -> Event? {
  // Each antelope that's butchered is one fewer on the plain, so none is eaten twice.
  claim antelope_in(pack, herds) + Carcass.butcher.calls.size <= old antelope_in(pack, herds)
  claim is_told(result, old pack, pack)

  // Nor does a rally close unseen, in a step that also opens one.
  claim Pack.close_rally.calls.size == (if result is some(:closed(_)) { 1 } else { 0 })

  // Soothing wears off by just the time that has passed.
  claim Pack.wear_off_soothing.calls.size == 1
  claim before Pack.wear_off_soothing(_, passed) { identical(passed, seconds) }

  pack.wear_off_soothing(seconds)
  event = if pack.timing.tick(seconds) {
    think(edit pack, weather, edit herds, edit marks, edit dice)
  } else {
    none
  }

  move(edit pack, weather, herds, seconds)
  event
}

// Those in the herds, and any that the pack is standing over.
spec fn antelope_in(pack: Pack, herds: [Herd]) -> Int {
  herds.sum(herd => herd.antelope.size) + carcasses(pack)
}

spec fn carcasses(pack: Pack) -> Int {
  if pack.hunt is some(outing) { outing.carcasses() } else { 0 }
}

fn think(
  edit pack: Pack,
  weather: Weather,
  edit herds: [Herd],
  edit marks: Marks,
  edit dice: Dice,
) -> Event? {
  claim antelope_in(pack, herds) + Carcass.butcher.calls.size <= old antelope_in(pack, herds)
  claim is_told(result, old pack, pack)
  claim Pack.close_rally.calls.size == (if result is some(:closed(_)) { 1 } else { 0 })

  make_up_minds(edit pack, weather, herds, edit marks, edit dice)
  closing = close_rally_if_due(edit pack, herds, edit marks)
  homecoming = go_on_hunting(edit pack, edit herds, edit marks, edit dice)
  closing else homecoming
}

fn make_up_minds(
  edit pack: Pack,
  weather: Weather,
  herds: [Herd],
  edit marks: Marks,
  edit dice: Dice,
) {
  claim has_only_talked(old pack, pack)

  pack.feel(weather, edit dice)
  neighbors.watch_for_prey(edit pack, herds)
  for id in 0..pack.dogs.size {
    invariant has_only_talked(old pack, pack)

    if pack.council.stage is :rallying(_) {
      rally.think(edit pack, id, edit marks, edit dice)
    } else if not pack.is_hunting(id) {
      rest.think(edit pack, id, weather.sky, edit dice)
      rally.consider_proposing(edit pack, id, edit marks, edit dice)
    }
  }
}

// At most, a rally has gained votes, or has opened and isn't due to close.
spec fn has_only_talked(before: Pack, after: Pack) -> Bool {
  identical(after.hunt, before.hunt)
    and has_same_ranks(after.council.members, before.council.members)
    and match before.council.stage {
      :resting => after.council.stage is :resting
        or (after.council.stage is :rallying(_) and after.timing.rally_left > 0)
      :rallying(was) => after.council.stage is :rallying(now) and is_later(now, was)
      :away(_, _) => after.council.stage == before.council.stage
    }
}

fn close_rally_if_due(edit pack: Pack, herds: [Herd], edit marks: Marks) -> Event? {
  claim (result is none)
    == (old pack.timing.rally_left > 0 or old pack.council.stage is not :rallying(_))
  claim if result is none {
    identical(pack, old pack)
  } else {
    has_closed(old pack, pack) and is_told(result, old pack, pack)
  }

  claim pack.council.stage is not :away(_, _) or result is none or not pack.is_sharing()

  if pack.timing.rally_left > 0 { return none }
  :rallying(open) = copy pack.council.stage else return none
  is_carried = rally.close(edit pack, edit marks)
  if is_carried { pack.hunt = Hunt(pack, herds) }
  :closed(Verdict { rally: open, rank: pack.council.members[open.proposer].rank, is_carried })
}

fn go_on_hunting(
  edit pack: Pack,
  edit herds: [Herd],
  edit marks: Marks,
  edit dice: Dice,
) -> Event? {
  claim result is not some(:closed(_)) and is_told(result, old pack, pack)
  claim pack.council.stage == old pack.council.stage
    or (old pack.is_sharing() and old pack.council.stage is :away(_, _))

  var outing = try pack.hunt.take()
  if not (outing.think(edit pack, edit herds, edit marks, edit dice) and pack.come_home()) {
    pack.hunt = outing
    return none
  }

  pack.timing.begin_lull(:after_hunting)

  // After a hunt with no kill, the larder still has the shares of an earlier one.
  if not outing.has_killed { return :came_home(none) }
  :came_home(pack.larder.shares(pack.council.members, pack.carriers))
}

fn move(edit pack: Pack, weather: Weather, herds: [Herd], seconds: F32) {
  claim carcasses(pack) == old carcasses(pack)

  is_mealtime = pack.is_sharing() and pack.larder.carried() > 0
  for id in 0..pack.dogs.size {
    pack.dogs[id].since_sneeze += seconds
    if pack.is_hunting(id) { continue }
    if pack.council.stage is :rallying(_) {
      rally.move(edit pack, id, weather.sky.seconds, seconds)
    } else if is_mealtime and not pack.is_asleep(id) {
      meal.beg(edit pack, id, weather.sky.seconds, seconds)
    } else {
      rest.move(edit pack, id, seconds)
    }
  }

  if pack.council.stage is not :resting { neighbors.jostle(edit pack, seconds) }
  var outing = pack.hunt.take() else return
  outing.move(edit pack, herds, seconds)
  pack.hunt = outing
}
