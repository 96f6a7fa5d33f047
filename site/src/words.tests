import ./session { Session }

test "no two packs share a name, and nor do two dogs of one pack" {
  packs = Session().world.packs
  expect Set.of(List.filled_by(packs.size, k => pack_name(k))).size == packs.size
  for k, pack in packs {
    names: List<Text> = pack.ids().map(dog => "{dog_name(DogAddress { pack: k, dog })}")
    expect Set.of(names).size == pack.dogs.size
  }
}

test "a sneeze during any part of a hunt is told where the hunters really are" {
  var world = Session().world, remarks = Set<Text>()
  for k in 0..world.packs.size {
    outing = world.packs[k].hunt else continue
    are_home = outing.phase is :sharing
    for dog in world.packs[k].ids() {
      address = DogAddress { pack: k, dog }
      if world.tickle(address) != :sneezed(:no_rally) { continue }
      said = tickle_remark(world.packs[k], address, :sneezed(:no_rally))
      expect said.contains("already left") == not are_home and said.contains("home") == are_home
      remarks.add(said.replace(dog_name(address), ""))
    }
  }

  expect remarks.size == 2
}
