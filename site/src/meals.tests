// What the card says through a hunt, for packs with chosen bellies.
import shading { vec2 }
import ./report { PackReport }
import ./rules/larder { Shares }
import ./sim/dice { Dice }
import ./sim/herd { Herd }
import ./sim/hunt { Hunt }
import ./sim/marks { Marks }
import ./sim/pack { Pack, party, send_out }
import ./sim/timing { thought_seconds }

// `reports` are the card's, at each thought from the vote until the hunt has ended.
data Story { pack: Pack, kills: Int, reports: List<PackReport> }

// Nobody digests meanwhile. The one herd is grown, and is `distance` meters from the den.
fn follow(take pack: Pack, seed: u32, distance: F32 = 30) -> Story {
  var dice = Dice(seed), marks = Marks {}, reports = List<PackReport>()
  var herds = List.filled_by(1, _ => Herd(pack.den.at + vec2(0, distance), edit dice))
  before = herds[0].antelope.size
  var outing = Hunt(pack, herds)
  while not (outing.think(edit pack, edit herds, edit marks, edit dice) and pack.come_home()) {
    expect reports.size < 400
    for _ in 0..5 { outing.move(edit pack, herds, thought_seconds / 5) }
    pack.hunt = outing
    reports.push(PackReport.of(pack, 0))
    outing = pack.hunt.take() else panic("it was just put there")
  }

  reports.push(PackReport.of(pack, 0))
  Story { pack, kills: before - herds[0].antelope.size, reports }
}

// Tries hunt after hunt, until the antelope comes to 135 mouthfuls.
fn usual_hunt(hunters: [Size], sitters: [Size], pups: [Size]) -> Story {
  for seed in 0..1000 {
    story = follow(party(hunters, sitters, pups), u32(seed))
    if story.pack.larder.haul + story.pack.larder.left == 135 { return story }
  }

  panic("no antelope was the usual size")
}

fn Story.last_shares(self) -> Shares? { try @reports.last()?.shares }

fn Story.bellies(self) -> List<Size> { @pack.larder.portions.map(portion => portion.belly) }

fn Story.has_news(self, news: Str) -> Bool { @reports.any(report => report.news == news) }

test "nearly full hunters take what the pack has room for, and leave the rest" {
  story = usual_hunt([25, 28, 30], sitters: [4, 10, 10, 11, 25, 30], pups: [0, 7])
  expect story.last_shares()
    == Shares { haul: 26, pups: 13, babysitters: 6, hunters: 7, carried: 0, left: 109 }
  expect story.bellies() == [30, 30, 30, 10, 10, 10, 11, 25, 30, 10, 10]
  expect story.has_news("The hunters are bringing meat home.")
  expect not story.has_news("They were too full to carry any.")
}

test "hungry hunters take it all" {
  story = usual_hunt(List.filled(8, 5), sitters: [5], pups: [0, 0, 0])
  expect story.last_shares()
    == Shares { haul: 135, pups: 30, babysitters: 5, hunters: 100, carried: 0, left: 0 }
}

fn too_full() -> Story {
  usual_hunt([30, 30, 30], sitters: List.filled(6, 10), pups: [10, 10])
}

test "a full pack leaves the whole antelope, and the news says so" {
  story = too_full()
  expect story.kills == 1 and story.bellies() == [30, 30, 30] + List.filled(8, 10)
  expect story.has_news("They were too full to carry any.")
  expect not story.has_news("The antelope got away.")
  expect story.last_shares()
    == Shares { haul: 0, pups: 0, babysitters: 0, hunters: 0, carried: 0, left: 135 }
}

test "an antelope that gets away isn't taken for one that was left the time before" {
  Story { pack, .. } = take too_full()
  var again = pack
  send_out(edit again, 3)
  story = follow(again, 1, distance: 235)
  expect story.kills == 0 and story.has_news("The antelope got away.")
  expect not story.has_news("They were too full to carry any.")
}

test "ten starving hunters bring home one antelope, and no more" (seed: u32) {
  story = follow(party(List.filled(10, 0), sitters: [0], pups: [0, 0]), seed)
  expect story.kills == 1
  expect 108 <= story.pack.larder.haul <= 162 and story.pack.larder.left == 0
}

test "any party hauls one antelope as far as there's room, and serves it all" (seed: u32) {
  var dice = Dice(seed)
  (grown, least) = (dice.roll(9, 11), dice.roll(0, 30))
  hunters = List.filled_by(dice.roll(3, grown - 1), _ => Size(dice.roll(least, 30)))
  sitters = List.filled_by(grown - hunters.size, _ => Size(dice.roll(0, 30)))
  pups = List.filled_by(dice.roll(2, 4), _ => Size(dice.roll(0, 14)))
  story = follow(party(hunters, sitters, pups), seed)

  (before, larder) = (hunters + sitters + pups, story.pack.larder)
  fills = hunters.map(_ => 30) + (sitters + pups).map(belly => max(belly, 10))
  expect story.kills == 1 and 108 <= larder.haul + larder.left <= 162
  expect larder.haul == min(larder.haul + larder.left, fills.sum() - before.sum())
  expect story.bellies().sum() == before.sum() + larder.haul
  for id, belly in story.bellies() { expect before[id] <= belly <= fills[id] }
}

// What the first hunter's tile says in turn, up to the end of the hunt.
fn Story.first_tile(self) -> List<Text> {
  var labels = List<Text>()
  for report in @reports[..@reports.size - 1] {
    label = report.dogs[0].doing.label
    if labels.last() != label { labels.push(label) }
  }

  labels
}

test "a hunter's tile says sharing through even the shortest meal, and not if there's none" {
  one_bite = usual_hunt([30, 30, 30], sitters: List.filled(6, 10), pups: [9, 10])
  expect one_bite.first_tile() == ["hunting", "sharing"]
  expect too_full().first_tile() == ["hunting"]

  Story { pack, .. } = take one_bite
  var again = pack
  send_out(edit again, 3)
  expect follow(again, 1, distance: 235).first_tile() == ["hunting"]
}
