import shading { vec2 }
import ./pack { set_bellies }
import ./weather { Cloud, Weather }
import ../testing/packs { new_pack }

// How many of the ten or so grown dogs are awake, on average, over a minute at this time of day.
fn awake_at(time: F64, belly: Size, clouds: [Cloud] = []) -> Int {
  sky = Sky.at(time)
  var dice = Dice(1), awake = 0
  var pack = new_pack(sky, edit dice)
  for _ in 0..240 {
    set_bellies(edit pack, belly)
    pack.feel(Weather { sky, clouds }, edit dice)
    for id in 0..pack.dogs.size {
      think(edit pack, id, sky, edit dice)
      move(edit pack, id, thought_seconds)
    }

    awake += pack.council.members.count(member => member.can_vote())
  }

  awake / 240
}

test "hungry dogs stir at dawn, while fed or hot ones doze" {
  expect awake_at(10.0, belly: 1) >= 4
  expect awake_at(10.0, belly: 10) <= 1
  expect awake_at(70.0, belly: 1) <= 2
}

test "under a cloud, hungry dogs stir even at noon" {
  expect awake_at(70.0, belly: 1, clouds: [Cloud { at: vec2(250, 200), radius: 10, seed: 0 }]) >= 4
}
