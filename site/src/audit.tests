// An onlooker watches packs live through a day, and checks every step against the spec. It covers
// the code between the proofs and the viewer, and doesn't depend on the opening seed.
import shading { vec2 }
import ./report { PackReport, Tally }
import ./rules/council { DogId, Rank, Soothing }
import ./rules/larder { Shares }
import ./sim/dice { Dice }
import ./sim/event { Event }
import ./sim/herd { Herd }
import ./sim/life
import ./sim/marks { Marks }
import ./sim/pack { Pack }
import ./sim/sky { Sky }
import ./sim/tickle { tickle }
import ./sim/weather { Weather }
import ./testing/packs { new_pack }

// The steps that the page takes: as usual, in a hurry, and before the viewer arrives.
table Pace | seconds: F32 | steps_a_second: Int {
  usual    | 0.016666668  | 60
  fast     | 0.06666667   | 15
  prelude  | 0.2          | 5
}

table votes_needed(rank: Rank) -> Int {
  :alpha    => 3
  :elder    => 4
  :adult    => 6
  :yearling => 8
  :pup      => 999
}

// What the onlooker has seen of one pack. `ranks` are from when it first looked, `dandelions` from
// the latest rally and `shares` from the latest haul. `slept` has the seconds since each dog that
// should be asleep was soothed. The last six count from the beginning.
data Notes {
  ranks: List<Rank>,
  slept: Map<DogId, F64> = Map(),
  dandelions: Int = 0,
  since_sneeze: F32 = 0,
  shares: Shares? = none,
  hauls_before_hunt: Int = 0,
  failed_rallies: Int = 0,
  lost_chases: Int = 0,
  kills: Int = 0,
  hauls: Int = 0,
  whole_sleeps: Int = 0,
  fed_sleepers: Int = 0,
}

type Cause = step | tickle(DogId) | soothe(DogId, Soothing)

// One step or touch in a pack's life, with the marks that it left and the antelope that it cost.
data Change {
  cause: Cause,
  before: read Pack,
  after: read Pack,
  marks: Marks,
  event: Event?,
  antelope_lost: Int,
  seconds: F32,
}

fn Notes.check(edit self, change: Change) {
  expect change.after.council.members.map(member => member.rank) == @ranks
  expect change.after.dogs.size == @ranks.size
  @check_votes(change)
  check_places(change)
  @check_kill(change)
  @check_meal(change)
  @check_event(change)
  @check_sleep(change)
}

// The count is taken from the dandelions that the viewer sees, and not from the council.
fn Notes.check_votes(edit self, change: Change) {
  (was, now) = (change.before.council.stage, change.after.council.stage)
  votes = change.marks.sneezes.count(sneeze => sneeze.is_vote)
  @dandelions = if was is :rallying(_) { @dandelions + votes } else { votes }
  @since_sneeze = if change.marks.sneezes.is_empty() { @since_sneeze + change.seconds } else { 0 }

  if now is :rallying(open) {
    expect @since_sneeze < 11
    expect was is not :rallying(_) or open.voters.all(id => not change.before.is_asleep(id))
    expect PackReport.of(change.after, 0).tally
      == Tally { votes: @dandelions, threshold: votes_needed(@ranks[open.proposer]) }
  } else if was is :rallying(closed) {
    needed = votes_needed(@ranks[closed.proposer])
    expect (change.after.hunt is not none) == (@dandelions >= needed)
    if @dandelions < needed {
      expect change.marks.rings.map(ring => (ring.votes, ring.threshold, ring.rank))
        == [(F32(@dandelions), F32(needed), @ranks[closed.proposer])]
      @failed_rallies += 1
      return
    }
  } else {
    expect votes == 0 and (change.after.hunt is none or change.before.hunt is not none)
  }

  expect change.marks.rings.is_empty()
}

// Only hunters go far from the den, and they have to run there and back. A dog runs at up to 10
// meters a second, and each one that jostles it can add 6.
fn check_places(change: Change) {
  pack = change.after
  expect (pack.hunt is not none) == (pack.council.stage is :away(_, _))
  for id, dog in pack.dogs {
    was_at = change.before.dogs[id].body.at
    crowd = change.before.dogs.count(other => (other.body.at - was_at).length() < 5) - 1
    expect (dog.body.at - was_at).length() <= (10.01 + F32(crowd) * 6) * change.seconds
    expect pack.is_hunting(id) or (dog.body.at - pack.den.at).length() < 12
  }
}

fn limit(pack: Pack, id: Size) -> Int {
  if pack.is_hunting(id) { 30 } else { 10 }
}

fn room(pack: Pack) -> Int {
  pack.ids().sum(id => max(limit(pack, id) - pack.larder.portions[id].belly, 0))
}

// Each haul is one antelope, which this pack ran down and stood over.
fn Notes.check_kill(edit self, change: Change) {
  @kills += change.antelope_lost
  haul = change.after.larder.supplied - change.before.larder.supplied
  is_killing = change.after.hunt is some(hunt) and hunt.phase is :killing(_)
  if not is_killing and change.before.hunt is some(hunt) and hunt.phase is :killing(prey) {
    expect change.before.dogs.any(dog => (dog.body.at - prey.antelope.body.at).length() < 4)
    left = change.after.larder.left
    expect 108 * prey.antelope.size - 1 <= F32(haul + left) <= 162 * prey.antelope.size + 0.01
    expect haul == min(haul + left, room(change.after))
    @hauls += 1
    @shares = Shares { haul, pups: 0, babysitters: 0, hunters: 0, carried: haul, left }
  } else {
    expect haul == 0
  }

  expect @kills == @hauls + (if is_killing { 1 } else { 0 })

  was_chasing = change.before.hunt is some(hunt) and hunt.phase is :chasing(_, _)
  is_returning = change.after.hunt is some(hunt) and hunt.phase is :returning
  if was_chasing and is_returning { @lost_chases += 1 }
}

// Dogs only eat at the den, with all of the hunters there, and the card says who ate.
fn Notes.check_meal(edit self, change: Change) {
  (before, after) = (change.before, change.after)
  edit shares = @shares else return
  if before.hunt is some(hunt) and hunt.phase is :killing(_) { return }

  // A mouthful is either tossed as a morsel, or eaten by the hunter that carried it.
  var tossed = 0
  for id, portion in after.larder.portions {
    (was, nose) = (before.larder.portions[id], before.dogs[id].nose())
    (eaten, unloaded) = (portion.served - was.served, was.load - portion.load)
    caught = change.marks.morsels.count(morsel => morsel.to == nose)
    expect eaten - caught == unloaded - change.marks.morsels.count(morsel => morsel.from == nose)
    expect caught <= eaten
    tossed += caught
    if unloaded > 0 { expect PackReport.of(before, 0).dogs[id].doing is :sharing }
    if eaten == 0 { continue }
    expect portion.belly <= limit(before, id)
    expect before.is_sharing()
      and before.dogs.all(dog => (dog.body.at - before.den.at).length() < 12)
    shares.carried -= eaten
    if before.is_hunting(id) {
      shares.hunters += eaten
    } else if @ranks[id] is :pup {
      shares.pups += eaten
    } else {
      shares.babysitters += eaten
    }
  }

  expect change.marks.morsels.size == tossed
  if after.larder != before.larder { expect PackReport.of(after, 0).shares == shares }
}

// A step reports each rally that it closes and each hunt that it ends, and nothing else.
fn Notes.check_event(edit self, change: Change) {
  (was, now) = (change.before.council.stage, change.after.council.stage)
  if was is :rallying(open) and now is not :rallying(_) {
    some(:closed(verdict)) = change.event else panic("a rally closed unreported")
    expect verdict.rank == @ranks[open.proposer] and verdict.rally.proposer == open.proposer
    expect verdict.rally.voters.size == @dandelions
    expect verdict.rally.voters[..open.voters.size] == open.voters
    expect verdict.is_carried == (change.after.hunt is not none)
    @hauls_before_hunt = @hauls
  } else if was is :away(_, _) and now is :resting {
    expect change.event == :came_home(if @hauls > @hauls_before_hunt { @shares } else { none })
  } else {
    expect change.event is none
  }
}

// A soothed dog lies still for twenty seconds unless it's tickled or fed, and only its tile says
// so.
fn Notes.check_sleep(edit self, change: Change) {
  (before, after) = (change.before, change.after)
  match change.cause {
    :tickle(id) => _ = @slept.swap_remove(id)
    :soothe(id, soothing) => {
      expect change.marks.sneezes.is_empty() and soothing == answer_to_soothing(before, id)
      if soothing is :settled | :slept_on { @slept[id] = 0.0 }
    }
    :step => for id, seconds in copy @slept {
      @slept[id] = seconds + change.seconds
      if after.larder.portions[id].served > before.larder.portions[id].served {
        expect not after.is_asleep(id)
        _ = @slept.swap_remove(id)
        @fed_sleepers += 1
      } else if seconds + change.seconds >= 20.0 {
        _ = @slept.swap_remove(id)
        @whole_sleeps += 1
      }
    }
  }

  if @slept.is_empty() and after.ids().all(id => not after.is_soothed(id)) { return }
  tiles = PackReport.of(after, 0).dogs.map(dog => dog.doing)
  for id, tile in tiles { expect (tile is :soothed) == @slept.has(id) }
  for id, _ in @slept {
    expect after.is_asleep(id) and after.dogs[id].body.at == before.dogs[id].body.at
  }

  expect after.hunt is none or tiles.has(:babysitting)
}

fn answer_to_soothing(pack: Pack, id: DogId) -> Soothing {
  tiles = PackReport.of(pack, 0).dogs.map(dog => dog.doing)
  match tiles[id] {
    :asleep | :soothed => :slept_on
    :hunting | :sharing => :hunting
    :voted => :voted
    :babysitting if tiles.count(tile => tile is :babysitting) == 1 => :only_babysitter
    else => :settled
  }
}

fn headcount(herds: [Herd]) -> Int { herds.sum(herd => herd.antelope.size) }

// Two packs compete for two herds. The viewer tickles dogs, and now and then leads one herd onto a
// den, or both out of reach. They may soothe dogs as well.
fn watch(seed: u32, pace: Pace, seconds: Int, is_soothing: Bool = false) -> List<Notes> {
  var dice = Dice(seed)
  (sites, start) = ([vec2(250, 300), vec2(272, 300)], F64(dice.roll(0, 179)))
  var packs = sites.map(site => new_pack(Sky.at(start), edit dice, den_at: site))
  var herds = sites.map(site => Herd(site + dice.within(50), edit dice))
  var notes = packs.map(pack => Notes { ranks: pack.council.members.map(member => member.rank) })

  for step in 0..seconds * pace.steps_a_second {
    weather = Weather { sky: Sky.at(start + F64(step) * pace.seconds), clouds: [] }
    if dice.chance(pace.seconds / 60) { herds[0].lead_to(sites[0]) }
    if dice.chance(pace.seconds / 180) {
      for edit herd in herds { herd.lead_to(vec2(6, 10)) }
    }

    for edit herd in herds { herd.step(sites, edit dice, pace.seconds) }
    for k, edit pack in packs {
      (before, antelope) = (copy pack, headcount(herds))
      var marks = Marks {}, event: Event? = none, cause = Cause.step
      if dice.chance(pace.seconds / 4) {
        id = dice.roll(0, pack.dogs.size - 1)
        _ = tickle(edit pack, id, edit marks, edit dice)
        cause = :tickle(id)
      } else if is_soothing and dice.chance(pace.seconds / 3) {
        id = dice.roll(0, pack.dogs.size - 1)
        cause = :soothe(id, pack.soothe(id))
      } else {
        event = life.step(edit pack, weather, edit herds, edit marks, edit dice, pace.seconds)
      }

      antelope_lost = antelope - headcount(herds)
      notes[k].check(Change {
        cause,
        before,
        after: pack,
        marks,
        event,
        antelope_lost,
        seconds: pace.seconds,
      })
    }
  }

  notes
}

test "every step of a day keeps the rules, through failed rallies, lost chases and meals" {
  set_time_limit(2m)
  for pace in Pace.all {
    notes = List.filled_by(8, seed => watch(u32(seed), pace, seconds: 180)).flat_map(both => both)
    expect notes.sum(pack => pack.failed_rallies) >= 8
    expect notes.sum(pack => pack.lost_chases) >= 1 and notes.sum(pack => pack.hauls) >= 8
  }
}

test "a hunter that's jostled at full speed keeps the rules" {
  _ = watch(486669208, :fast, seconds: 90)
}

test "every step keeps the rules, whatever the seed" (seed: u32) {
  set_time_limit(2m)
  _ = watch(seed, :fast, seconds: 90)
}

test "so does a day of soothing, with sleeps that run their course and others that a meal ends" {
  set_time_limit(2m)
  for pace in Pace.all {
    notes = List
      .filled_by(8, seed => watch(u32(seed), pace, seconds: 180, is_soothing: true))
      .flat_map(both => both)
    expect notes.sum(pack => pack.whole_sleeps) >= 100 and notes.sum(pack => pack.fed_sleepers) >= 8
  }
}

test "soothing keeps the rules, whatever the seed" (seed: u32) {
  set_time_limit(2m)
  _ = watch(seed, :fast, seconds: 90, is_soothing: true)
}
