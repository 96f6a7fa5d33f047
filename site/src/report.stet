// What the page shows about the pack that the viewer is watching.
import shading { Vec2, vec2 }
import ./rules/council { DogId, Rank }
import ./rules/larder { Shares }
import ./sim/pack { Pack }
import ./sim/world { DogAddress }
import ./words

pub table Doing | label: Str {
  asleep        | "asleep"
  soothed       | "soothed"
  voted         | "voted"
  hunting       | "hunting"
  sharing       | "sharing"
  babysitting   | "babysitting"
  playing       | "playing"
  keen          | "keen to go"
  too_hot       | "too hot"
  too_tired     | "too tired"
  not_hungry    | "not hungry"
  not_keen      | "not keen"
}

// Heat or fatigue is only given as a reason once its bar is at this percent.
const telling_percent = 30

// The feelings are in percent.
pub data DogReport {
  address: DogAddress,
  name: Text,
  rank: Rank,
  doing: Doing,
  hunger: Int,
  heat: Int,
  fatigue: Int,
}

pub data Tally { votes: Size, threshold: Int }

// There's a `tally` during a rally, and `shares` once the pack has caught something.
pub data PackReport {
  name: Text,
  den: Vec2,
  news: Text,
  tally: Tally?,
  shares: Shares?,
  dogs: List<DogReport>,
}

// Whether the reason on a tile is borne out by the dog's belly, and by the bars beside it.
spec fn has_true_reason(tile: DogReport, belly: Size) -> Bool {
  match tile.doing {
    :not_hungry => belly >= 10
    :too_hot => belly < 10 and tile.heat >= 30 and tile.heat >= tile.fatigue
    :too_tired => belly < 10 and tile.fatigue >= 30 and tile.fatigue > tile.heat
    :not_keen => belly < 10 and tile.heat < 30 and tile.fatigue < 30
    else => true
  }
}

pub fn PackReport.of(pack: Pack, number: Size) -> PackReport {
  claim result.dogs.size == pack.council.members.size
  claim every id, tile in result.dogs { has_true_reason(tile, pack.larder.portions[id].belly) }

  PackReport {
    name: words.pack_name(number),
    den: pack.den.at,
    news: words.news(pack, number),
    tally: if pack.council.stage is :rallying(rally) {
      Tally { votes: rally.voters.size, threshold: rally.threshold }
    } else {
      none
    },
    shares: if pack.larder.haul > 0 or pack.larder.left > 0 {
      pack.larder.shares(pack.council.members, pack.carriers)
    } else {
      none
    },
    dogs: pack.ids().map(id => DogReport.of(pack, DogAddress { pack: number, dog: id })),
  }
}

fn DogReport.of(pack: Pack, address: DogAddress) -> DogReport {
  mood = pack.dogs[address.dog].mood
  DogReport {
    address,
    name: words.dog_name(address),
    rank: pack.council.members[address.dog].rank,
    doing: doing(pack, address.dog),
    hunger: percent(mood.hunger),
    heat: percent(mood.heat),
    fatigue: percent(mood.fatigue),
  }
}

// `at` is the place on the plain that's just over the dog's head, as the viewer sees it.
pub data DogTag { name: Text, rank: Rank, at: Vec2 }

// The proposer of an open rally has a tag, and so does any dog that `is_picked`.
pub fn dog_tags(pack: Pack, number: Size, is_picked: fn(DogId) -> Bool) -> List<DogTag> {
  proposer = if pack.council.stage is :rallying(rally) { some(rally.proposer) } else { none }
  pack.ids().filter(id => id == proposer or is_picked(id)).map(id => DogTag {
    name: words.dog_name(DogAddress { pack: number, dog: id }),
    rank: pack.council.members[id].rank,
    at: pack.dogs[id].chest() - vec2(0, pack.dogs[id].size),
  })
}

fn percent(amount: F32) -> Int { (amount * 100).round().to_int_clamped(0, 100) }

fn doing(pack: Pack, id: DogId) -> Doing {
  claim (result is :soothed) == (pack.soothed_for[id] > 0.0)
  claim (result is :soothed | :asleep) == (pack.council.members[id].state is :asleep)

  if pack.is_soothed(id) { return :soothed }
  if pack.is_asleep(id) { return :asleep }
  if pack.is_pup(id) { return :playing }
  if pack.is_hunting(id) {
    return if is_home_with_meat(pack) { :sharing } else { :hunting }
  }

  if pack.council.stage is :away(_, _) { return :babysitting }
  if pack.council.stage is :rallying(rally) and rally.voters.has(id) { return :voted }
  if pack.dogs[id].mood.is_willing() { :keen } else { reason_for_holding_back(pack, id) }
}

// It goes by the bars as they're drawn, in whole percent.
fn reason_for_holding_back(pack: Pack, id: DogId) -> Doing {
  if pack.larder.portions[id].belly >= larder.full { return :not_hungry }
  mood = pack.dogs[id].mood
  (heat, fatigue) = (percent(mood.heat), percent(mood.fatigue))
  if max(heat, fatigue) < telling_percent { return :not_keen }
  if heat >= fatigue { :too_hot } else { :too_tired }
}

// Hunters that come home with nothing gather at the den too.
fn is_home_with_meat(pack: Pack) -> Bool {
  pack.hunt is some(hunt) and hunt.phase is :sharing and hunt.has_killed and pack.larder.haul > 0
}
