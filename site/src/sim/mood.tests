test "a hungry dog wants to hunt, unless it's hot or tired" {
  expect Mood { hunger: 0.8 }.objection() is none
  expect Mood { hunger: 0.8, heat: 1 }.objection() == :too_hot
  expect Mood { hunger: 0.8, fatigue: 1 }.objection() == :too_tired
  expect Mood { hunger: 0.1 }.objection() == :not_hungry
}

test "two dogs that feel the same may still disagree" {
  expect Mood { hunger: 0.4, zeal: 0.9 }.objection() is none
  expect Mood { hunger: 0.4, zeal: 0.1 }.objection() is not none
}

test "the sight of antelope tempts a dog that's nearly full" {
  expect Mood { hunger: 0.1, temptation: 1 }.objection() is none
}
