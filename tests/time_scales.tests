// A run can start at any time and have delays of any size, or else it's refused as out of range.

import dde { Fraction, History, Options, Tolerance, solve }

test "the scale of time and the size of the start make no difference" {
  delay = each(Fraction(1, 7_000_000_000_000), Fraction(1, 3), Fraction(86_400_000_000_000))
  start = each(Fraction(0), Fraction(-1_800_000_000, 7))
  history = History.constant(start.minus(delay), start, [1.0])
  until = start.plus(delay.times(Fraction(3)))
  run = solve([delay], history, until, (_, _, delayed) => [-delayed[0][0] / delay.to_float()])
  expect run.state.values[0].is_near(-1.0 / 6.0, 1e-13)
  expect run.echoes.size == 3 and run.echoes[2].time == until
}

test "a run that starts late is read as accurately as any other" {
  epoch = each(1_800_000_000, -1_800_000_000)
  start = Fraction(epoch).plus(Fraction(each(0, 1), 7))
  options = Options { tolerance: Tolerance { relative: 1e-12, absolute: 0.0 } }
  history = History(start, [start.minus(Fraction(epoch)).to_float().exp()])
  first = solve([], history, start.plus(Fraction(1, 3)), (_, y, _) => [y[0]], options)
  second = dde.resume(first.state, Fraction(epoch + 1), (_, y, _) => [y[0]])
  expect first.solution.at(start.to_float()) == history.values
  expect first.solution.at(F64(epoch) + 0.25) is some([y]) and y.is_near(F64(0.25).exp(), 1e-11)
  expect second.solution.at(F64(epoch) + 0.75) is some([y]) and y.is_near(F64(0.75).exp(), 1e-11)
}

test "delays whose denominators are too much for the ticks are refused" {
  delays = List.filled_by(3, i => Fraction(Int.max_value() - i - 1, Int.max_value() - i))
  history = History.constant(Fraction(-1), Fraction(0), [1.0])
  expect solve(delays, history, Fraction(1), (_, _, _) => [0.0]) fails :out_of_range(_)
}

test "a start that's beyond every float is refused" {
  start = Fraction.parse("9".repeat(400)) else panic("it's a whole number")
  expect solve([], History(start, [1.0]), start, (_, _, _) => [0.0]) fails :out_of_range(time)
    and time == start
}
