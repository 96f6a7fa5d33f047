// Only a test can have a rally close before its time.
pub fn cut_rally_short(edit timing: Timing) { timing.rally_left = 0 }

fn new_timing() -> Timing {
  var dice = Dice(1)
  Timing(edit dice)
}

test "grace brings a rally's time up to four seconds, and never down" {
  for (passed, left) in [(F32(1), F32(9)), (6, 4), (9, 4), (10.1, 4)] {
    var timing = new_timing()
    timing.open_rally()
    _ = timing.tick(passed)
    timing.give_grace()
    expect timing.rally_left == left
  }
}

test "each kind of lull lasts six seconds, unless a rally opens" {
  for lull in Lull.all {
    var timing = new_timing()
    expect timing.lull() is none
    timing.begin_lull(lull)
    _ = timing.tick(5.9)
    expect timing.lull() == lull
    _ = timing.tick(0.2)
    expect timing.lull() is none

    timing.begin_lull(lull)
    timing.open_rally()
    expect timing.lull() is none
  }
}
