fn beds_in_shade(sky: Sky) -> Int {
  var dice = Dice(1)
  den = Den(vec2(250, 200), edit dice)
  beds = List.filled_by(100, _ => den.choose_bed(sky, [], edit dice))
  beds.count(bed => den.tree.shade(bed, sky) > 0.5)
}

test "dogs lie under the tree at noon, and anywhere at dawn" {
  expect beds_in_shade(Sky.at(70.0)) > 60
  expect beds_in_shade(Sky.at(10.0)) < 30
}
