test "a hungry dog wants to hunt, unless it's hot or tired" {
  expect Mood { hunger: 0.8 }.is_willing()
  expect not Mood { hunger: 0.8, heat: 1 }.is_willing()
  expect not Mood { hunger: 0.8, fatigue: 1 }.is_willing()
  expect not Mood { hunger: 0.1 }.is_willing()
}

test "two dogs that feel the same may still disagree" {
  expect Mood { hunger: 0.4, zeal: 0.9 }.is_willing()
  expect not Mood { hunger: 0.4, zeal: 0.1 }.is_willing()
}

test "the sight of antelope tempts a dog that's nearly full" {
  expect Mood { hunger: 0.1, temptation: 1 }.is_willing()
}
