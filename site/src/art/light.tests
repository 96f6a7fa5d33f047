import ../sim/plain

const grass = rgb(0.6, 0.4, 0.12)
const night = Sky.at(160.0)

test "grass is gold by day and blue by night, and never black" {
  (by_day, by_night) =
    (shine(grass, plain.lookout, Sky.at(70.0)), shine(grass, plain.lookout, night))
  expect by_day.r > by_day.g > by_day.b
  expect by_night.b > by_night.g > by_night.r > 0.03
}

test "what glows is as bright by night as the grass is by day" {
  expect shine(glowing(grass, plain.lookout, night), plain.lookout, night).r > grass.r * 0.9
}
