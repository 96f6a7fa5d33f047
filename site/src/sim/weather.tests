import ../testing/packs { noon }

fn drift(edit cloud: Cloud, seconds: Int) {
  for _ in 0..seconds * 10 { cloud.step(0.1) }
}

test "it's cool under a cloud at noon, and hot beside it" {
  clouds = [Cloud { at: vec2(250, 200), radius: 10, seed: 0 }]
  weather = Weather { sky: noon, clouds }
  expect weather.heat(vec2(253, 202)) == 0
  expect weather.heat(vec2(265, 200)) > 0.9
}

test "a cloud stays where it's pulled for a while, and then drifts off" {
  var cloud = Cloud { at: vec2(100, 100), radius: 10, seed: 0 }
  cloud.pull_to(vec2(250, 200))
  drift(edit cloud, 30)
  expect (cloud.at - vec2(250, 200)).length() < 0.1
  drift(edit cloud, 60)
  expect cloud.at.x > 265
}

test "the wind never blows a cloud away for good" {
  var cloud = Cloud { at: vec2(100, 100), radius: 10, seed: 1 }
  drift(edit cloud, 3000)
  expect (plain.inside(cloud.at) - cloud.at).length() < 60
}
