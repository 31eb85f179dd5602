// A short season in a history's function isn't lost, however flat the rest of its stroke is.

import dde { Fraction, History, Run, solve }

// Adds up a year of births, which are flat but for one breeding season.
fn births(peak: Int, width: F64) -> Run {
  var history = History.curve(Fraction(-365), Fraction(0), day => {
    [100.0 + 1000.0 * (-((day - F64(peak)) / width).powi(2)).exp()]
  })

  history.jump_to([0.0])
  solve([Fraction(365)], history, Fraction(365), (_, _, delayed) => [delayed[0][0]])
}

test "a breeding season of three weeks is counted, and makes no echo" {
  run = births(-150, 5.0)
  expect run.state.values[0].is_near(45_362.27, 0.5)
  expect run.echoes.map(echo => echo.time) == [Fraction(365)]
}

test "a breeding season of two days is counted, whatever its date" {
  expect births(each(-340..=-21), 0.5).state.values[0].is_near(37_386.23, 0.5)
}
