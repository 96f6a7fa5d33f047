import ../testing/packs { new_pack, noon }

// What comes of tickling these dogs in turn, in a pack that's fast asleep. Dog -1 is a pup.
fn outcomes(ids: [Int]) -> List<Outcome> {
  var dice = Dice(1), marks = Marks {}
  var pack = new_pack(noon, edit dice)
  ids.map(id => tickle(edit pack, id.floor_mod(pack.dogs.size), edit marks, edit dice))
}

test "one tickle wakes a dog, the next has it propose, and a third isn't counted" {
  expect outcomes([0, 0, 0]) == [:sneezed(:asleep), :proposed, :sneezed(:already_counted)]
}

test "a sleeper has to be woken before its sneeze is a vote" {
  expect outcomes([0, 0, 1, 1])[2..] == [:sneezed(:asleep), :sneezed(:counted)]
}

test "a pup can't be tickled into proposing" {
  expect outcomes([-1, -1]) == [:sneezed(:asleep), :sneezed(:too_young)]
}
