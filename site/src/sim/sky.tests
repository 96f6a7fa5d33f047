const middle = plain.size / 2

test "noon is hot, and dawn, dusk and night are cool" {
  skies = [10.0, 70.0, 132.0, 160.0].map(time => Sky.at(time))
  expect skies.map(sky => sky.period(middle)) == [:dawn, :noon, :dusk, :night]
  expect skies.map(sky => sky.heat(middle).round()) == [0, 1, 0, 0]
  expect skies.map(sky => sky.darkness(middle).round()) == [0, 0, 0, 1]
}

test "the sun rises in the east, so morning shadows point west" {
  sunrise = Sky.at(day_seconds)
  expect sunrise.sun_height(plain.size) > 0 > sunrise.sun_height(Vec2.zero())
  expect Sky.at(20.0).shadow(middle).x < 0 < Sky.at(120.0).shadow(middle).x
}

test "a new day begins just as night turns to dawn, which is sooner in the east" {
  for at in [Vec2.zero(), plain.lookout, plain.size] {
    var dawns = 1, was_night = false
    for step in 8 * 60..3 * 180 * 60 + 600 {
      time = F64(step) / 60.0
      period = Sky.at(time).period(at)
      if was_night and period is :dawn { dawns += 1 }
      was_night = period is :night
      expect day(time, at) == dawns
    }

    expect dawns == 4
  }

  expect day(day_seconds, plain.size) == 2 and day(day_seconds, Vec2.zero()) == 1
}
