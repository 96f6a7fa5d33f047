// What the page calls the dogs, and what it says about them.
import ./rules/council { Soothing }
import ./sim/pack { Pack }
import ./sim/tickle { Outcome }
import ./sim/world { DogAddress }

// There are more of these than there are dogs in any pack.
const dog_names: List<Text> = [
  "Amara", "Baraka", "Chipo", "Duma", "Enzi", "Farai", "Gugu", "Hasani", "Imani", "Jabu", "Kagiso",
  "Lulu", "Moyo", "Naledi", "Odi", "Pili", "Rudo", "Sefu", "Thabo", "Umi", "Vusi", "Winda", "Zuri",
]

const trees: List<Text> = [
  "Marula", "Mopane", "Baobab", "Jackalberry", "Fever Tree", "Leadwood", "Tamboti", "Wild Fig",
  "Camelthorn", "Sausage Tree", "Ebony", "Aloe", "Mahogany", "Sycamore", "Palm", "Tamarind", "Sage",
]

const places: List<Text> = [
  "Bend", "Flats", "Hollow", "Rise", "Pan", "Ridge", "Crossing", "Bank", "Grove", "Sands", "Gap",
  "Spring", "Corner", "Reach", "Knoll", "Wallow", "Trail", "Shade", "End",
]

// The two lists' sizes have no common factor, so every pair comes up before any is repeated.
pub fn pack_name(number: Size) -> Text {
  "{trees[number % trees.size]} {places[number % places.size]}"
}

pub fn dog_name(address: DogAddress) -> Str {
  // The number of names is prime, so stepping by five repeats none within a pack.
  dog_names[(address.pack * 7 + address.dog * 5) % dog_names.size]
}

pub fn remark(pack: Pack, address: DogAddress, outcome: Outcome) -> Text {
  name = dog_name(address)
  rank = pack.council.members[address.dog].rank
  match outcome {
    :proposed => "{name} the {rank.name} calls a rally, and needs {rank.threshold else 0} votes."
    :sneezed(:counted) => "{name} sneezes, and that's a vote."
    :sneezed(:asleep) => "A sneeze in your sleep isn't a vote. But {name} is awake now."
    :sneezed(:too_young) => "{name} is a pup, and too young to vote."
    :sneezed(:already_counted) => "{name} has already been counted."
    :sneezed(:no_rally) if pack.is_sharing() =>
      "Bless you, {name}. The hunters have only just come home."
    :sneezed(:no_rally) => "Bless you, {name}. The pack has already left."
  }
}

pub fn soothing_remark(pack: Pack, address: DogAddress, soothing: Soothing) -> Text {
  name = dog_name(address)
  match soothing {
    :settled => "{name} settles down to sleep."
    :slept_on => "{name} sleeps on."
    :hunting if pack.is_sharing() => "{name} has only just come home, and won't sleep yet."
    :hunting => "{name} is out on the hunt, and won't sleep."
    :voted => "{name} has voted, and won't sleep during the rally."
    :only_babysitter => "{name} is the only babysitter awake, and won't sleep."
  }
}
