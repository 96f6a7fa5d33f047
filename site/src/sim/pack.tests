// Only a test can give a pack food that it didn't hunt.
pub fn set_bellies(edit pack: Pack, belly: Size) { pack.larder = Larder(pack.dogs.map(_ => belly)) }
