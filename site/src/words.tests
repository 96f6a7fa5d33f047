import ./session { Session }

test "no two packs share a name, and nor do two dogs of one pack" {
  packs = Session().world.packs
  expect Set.of(List.filled_by(packs.size, k => pack_name(k))).size == packs.size
  for k, pack in packs {
    names: List<Text> = pack.ids().map(dog => "{dog_name(DogAddress { pack: k, dog })}")
    expect Set.of(names).size == pack.dogs.size
  }
}
