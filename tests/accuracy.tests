// The tolerance is met where that's hard. model.tests checks it on random systems.

import dde { Fraction, History, Options, Tolerance, solve }
import ./helpers { solve_plain }

test "a switch in the rate function is stepped through" {
  run = solve_plain(0.0, 9, (time, _) => if time < 3.3 { 1.0 } else { -1.0 })
  expect run.state.values[0].is_near(3.3 - 5.7, 1e-4)
}

test "the tightest tolerance can be met" {
  options = Options { tolerance: Tolerance { relative: F64.epsilon(), absolute: 0.0 } }
  expect solve_plain(1.0, 1, (_, y) => y, options).state.values[0].is_near(F64(1).exp(), 1e-13)
}

test "a value that stays zero meets a tolerance that's only relative" {
  options = Options { tolerance: Tolerance { absolute: 0.0 } }
  expect solve_plain(0.0, 9, (_, y) => y, options).state.values == [0.0]
}

test "a population that almost dies out recovers, if there's no absolute tolerance" {
  history = History.constant(Fraction(-1), Fraction(0), [0.1])
  options = Options { tolerance: Tolerance { absolute: 0.0 } }
  run = solve([Fraction(1)], history, Fraction(40), (_, y, delayed) => {
    [4.0 * y[0] * (1.0 - delayed[0][0])]
  }, options)

  expect run.state.values[0].is_near(0.02968, 1e-5)
}

// The solution is sin t, which allows long steps, but the feedback keeps those from settling.
test "strong feedback through a tiny delay doesn't spoil the solution" {
  (delay, gain, limit) = (Fraction(1, 100_000), each(10.0, 100.0, 1000.0), each(1e-3, 1e-6, 1e-9))
  history = History.curve(Fraction(-1), Fraction(0), time => [time.sin()])
  options = Options { tolerance: Tolerance { relative: F64.epsilon(), absolute: limit } }
  run = solve([delay], history, Fraction(3), (time, _, delayed) => {
    [time.cos() - gain * (delayed[0][0] - (time - 1e-5).sin())]
  }, options)

  for i in 0..=300 {
    time = F64(i) / 100.0
    expect run.solution.at(time) is some([y]) and y.is_near(time.sin(), limit)
  }
}
