// When the card's news turns, in a real visit. Times are the plain's seconds since the arrival.
import ./session { Session }
import ./testing/marula_bend { pili, tickle, vusi }
import ./testing/visits { expect_news, run_for }

test "untouched, Marula Bend rallies, hunts, eats and rests" {
  var session = Session()
  expect_news(edit session, 0, [
    (2.8, "Kagiso the elder proposes a hunt."),
    (4.3, "Kagiso the elder has the votes."),
    (6.05, "8 hunters are after the antelope."),
    (10.3, "They've caught one."),
    (14.05, "The hunters are bringing meat home."),
    (19.8, "Pups eat first, and then babysitters."),
    (32.05, "Resting"),
  ])
}

test "a vote after the deciding one gives a rally no more time" {
  var session = Session()
  run_for(edit session, 5)
  expect tickle(edit session, pili) == "Pili sneezes, and that's a vote."
  expect_news(edit session, 0, [(6.05, "8 hunters are after the antelope.")])
}

test "nor does tickling a dog that has voted, and the news of the failure lasts six seconds" {
  set_time_limit(2m)
  for is_tickled in [false, true] {
    var session = Session()
    run_for(edit session, 103)
    if is_tickled {
      expect tickle(edit session, vusi) == "Vusi has already been counted."
    }

    expect_news(edit session, 0, [
      (104.55, "Too few sneezed, so nobody goes."),
      (110.55, "Resting"),
    ])
  }
}

test "a tickle needn't wait for the lull after a failure, and its rally gets ten seconds" {
  set_time_limit(2m)
  var session = Session()
  run_for(edit session, 106)
  expect tickle(edit session, vusi) == "Vusi the adult calls a rally, and needs 6 votes."
  expect_news(edit session, 0, [(116.05, "Too few sneezed, so nobody goes.")])
}
