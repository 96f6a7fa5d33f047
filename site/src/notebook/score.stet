// How many rallies have carried, of those that have closed.

pub data Score { carried: Size = 0, closed: Size = 0 }

pub fn Score.add(edit self, is_carried: Bool) {
  @closed += 1
  if is_carried { @carried += 1 }
}

// It's none until a rally has closed.
pub fn Score.percent(self) -> Int? {
  claim (result is none) == (@closed == 0)

  // It's the nearest whole number, and the higher one in a tie.
  claim if result is some(percent) {
    (2 * percent - 1) * @closed <= 200 * @carried < (2 * percent + 1) * @closed
  }

  if @closed == 0 { return none }
  (200 * Int(@carried) + @closed) / (2 * Int(@closed))
}

// One line of the plain's table.
pub data Row { left_alone: Score = Score {}, nudged: Score = Score {} }

expect Score {}.percent() is none
expect Score { carried: 371, closed: 507 }.percent() == 73
expect Score { carried: 1, closed: 8 }.percent() == 13
expect Score { carried: 1, closed: 12 }.percent() == 8
expect Score { carried: 199, closed: 200 }.percent() == 100
