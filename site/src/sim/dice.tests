test "a die has every face about as often as the others, and no more faces" {
  var dice = Dice(1)
  rolls = List.filled_by(6000, _ => dice.roll(1, 6))
  expect rolls.min() == 1 and rolls.max() == 6
  for face in 1..=6 { expect 900 < rolls.count(roll => roll == face) < 1100 }
}

test "a one in four chance comes up a quarter of the time" {
  var dice = Dice(1)
  expect 900 < List.filled_by(4000, _ => dice.chance(0.25)).count(is_hit => is_hit) < 1100
}
