// It makes no difference how long before the delays' reach a hold or a line begins.

import dde { Fraction, History, solve }

fn feedback(_time: F64, _values: [F64], delayed: [List<F64>]) -> List<F64> { [-delayed[0][0]] }

test "a hold of a billion seconds serves a delay of a nanosecond" {
  history = History.constant(Fraction(-1_000_000_000), Fraction(0), [1.0])
  run = solve([Fraction(1, 1_000_000_000)], history, Fraction(1), feedback)
  expect run.state.values[0].is_near(0.36788, 1e-5)
}

test "a line can begin 10^18 delays ago" {
  var history = History(Fraction(-Int(10).pow(18)), [0.0])
  history.line_to(Fraction(0), [1.0])
  run = solve([Fraction(1)], history, Fraction(2), feedback)
  expect run.state.values[0].is_near(-0.5, 1e-5)
  expect run.echoes.map(echo => echo.time) == [Fraction(1), Fraction(2)]
}
