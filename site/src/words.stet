// What the page calls the dogs, and its sentences about them: remarks, news and meals.
import ./rules/council { Soothing }
import ./rules/larder { Shares }
import ./sim/pack { Pack }
import ./sim/tickle { Outcome }
import ./sim/world { DogAddress }

// ## Names

// There are more of these than there are dogs in any pack.
const dog_names: List<Text> = [
  "Amara", "Baraka", "Chipo", "Duma", "Enzi", "Farai", "Gugu", "Hasani", "Imani", "Jabu", "Kagiso",
  "Lulu", "Moyo", "Naledi", "Odi", "Pili", "Rudo", "Sefu", "Thabo", "Umi", "Vusi", "Winda", "Zuri",
]

const trees: List<Text> = [
  "Marula", "Mopane", "Baobab", "Jackalberry", "Fever Tree", "Leadwood", "Tamboti", "Wild Fig",
  "Camelthorn", "Sausage Tree", "Ebony", "Aloe", "Mahogany", "Sycamore", "Palm", "Tamarind", "Sage",
]

const places: List<Text> = [
  "Bend", "Flats", "Hollow", "Rise", "Pan", "Ridge", "Crossing", "Bank", "Grove", "Sands", "Gap",
  "Spring", "Corner", "Reach", "Knoll", "Wallow", "Trail", "Shade", "End",
]

// The two lists' sizes have no common factor, so every pair comes up before any is repeated.
pub fn pack_name(number: Size) -> Text {
  "{trees[number % trees.size]} {places[number % places.size]}"
}

pub fn dog_name(address: DogAddress) -> Str {
  // The number of names is prime, so stepping by five repeats none within a pack.
  dog_names[(address.pack * 7 + address.dog * 5) % dog_names.size]
}

// ## Remarks, which answer a touch

pub const no_dog_to_tickle = "There's no nose there to tickle."
pub const no_dog_to_soothe = "There's no dog there to soothe."
pub const no_rally_to_find = "No rally is starting just now. A tickle might help."

pub fn tickle_remark(pack: Pack, address: DogAddress, outcome: Outcome) -> Text {
  name = dog_name(address)
  rank = pack.council.members[address.dog].rank
  match outcome {
    :proposed => "{name} the {rank.name} calls a rally, and needs {rank.threshold else 0} votes."
    :sneezed(:counted) => "{name} sneezes, and that's a vote."
    :sneezed(:asleep) => "A sneeze in your sleep isn't a vote. But {name} is awake now."
    :sneezed(:too_young) => "{name} is a pup, and too young to vote."
    :sneezed(:already_counted) => "{name} has already been counted."
    :sneezed(:no_rally) if pack.is_sharing() =>
      "Bless you, {name}. The hunters have only just come home."
    :sneezed(:no_rally) => "Bless you, {name}. The pack has already left."
  }
}

pub fn soothing_remark(pack: Pack, address: DogAddress, soothing: Soothing) -> Text {
  name = dog_name(address)
  match soothing {
    :settled => "{name} settles down to sleep."
    :slept_on => "{name} sleeps on."
    :hunting if pack.is_sharing() => "{name} has only just come home, and won't sleep yet."
    :hunting => "{name} is out on the hunt, and won't sleep."
    :voted => "{name} has voted, and won't sleep during the rally."
    :only_babysitter => "{name} is the only babysitter awake, and won't sleep."
  }
}

// ## The card's news

pub fn news(pack: Pack, number: Size) -> Text {
  if pack.council.stage is :rallying(rally) {
    proposer = dog_name(DogAddress { pack: number, dog: rally.proposer })
    rank = pack.council.members[rally.proposer].rank
    verb = if rally.voters.size < rally.threshold { "proposes a hunt" } else { "has the votes" }
    return "{proposer} the {rank.name} {verb}."
  }

  hunt = pack.hunt else return resting_news(pack)
  match hunt.phase {
    :chasing(_, _) => "{hunt.hunters.size} hunters are after the antelope."
    :killing(_) => "They've caught one."
    :returning => if pack.larder.carried() > 0 {
      "The hunters are bringing meat home."
    } else if hunt.has_killed {
      "They were too full to carry any."
    } else {
      "The antelope got away."
    }
    :sharing => if pack.larder.carried() > 0 {
      "Pups eat first, and then babysitters."
    } else {
      "The hunters are home."
    }
  }
}

fn resting_news(pack: Pack) -> Text {
  if pack.timing.lull() is some(:after_failing) { return "Too few sneezed, so nobody goes." }
  asleep = pack.ids().count(id => pack.is_asleep(id))
  "Resting, with {asleep} of {pack.dogs.size} asleep."
}

// ## A meal, on the card and in the notebook

pub type Share = pups | babysitters | hunters | carried

// The card gives a phrase the color of its `share`.
pub data Phrase { text: Text, share: Share? = none }

// Together, the phrases make one line.
pub fn meal(shares: Shares) -> List<Phrase> {
  comma = Phrase { text: ", " }
  var line: List<Phrase> = [
    Phrase { text: "{shares.haul} bites: " },
    Phrase { text: "pups {shares.pups}", share: :pups },
    comma,
    Phrase { text: "sitters {shares.babysitters}", share: :babysitters },
    comma,
    Phrase { text: "hunters {shares.hunters}", share: :hunters },
  ]
  if shares.carried > 0 {
    line += [comma, Phrase { text: "carried {shares.carried}", share: :carried }]
  }

  if shares.left > 0 {
    line.push(Phrase { text: ", and {shares.left} left at the kill" })
  }

  line
}
