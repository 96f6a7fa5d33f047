test "there are hundreds of dens, each with room around it" (seed: u8) {
  var dice = Dice(seed)
  sites = den_sites(edit dice)
  expect sites.size > 200
  for k, site in sites {
    expect inside(site) == site
    expect sites[..k].all(other => (other - site).length() > 16)
  }
}
