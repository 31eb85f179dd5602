// The depth decides which echoes are listed, and never whether something in the past arrives.

import dde { Fraction, History, Options, State, resume, solve }
import json

fn one_day_of_orders() -> History {
  var history = History.constant(Fraction(-90), Fraction(-40), [0.0])
  history.jump_to([100.0])
  history.hold_until(Fraction(-39))
  history.jump_to([0.0])
  history.hold_until(Fraction(0))
  history
}

fn deliver(_time: F64, _values: [F64], delayed: [List<F64>]) -> List<F64> { [delayed[0][0]] }

test "one day's orders arrive at a depth of 0" {
  run = solve([Fraction(90)], one_day_of_orders(), Fraction(90), deliver, Options { depth: 0 })
  expect run.state.values[0].is_near(100.0, 0.02) and run.echoes.is_empty()
}

test "they still arrive if the state is saved on the way" {
  first = solve([Fraction(90)], one_day_of_orders(), Fraction(20), deliver, Options { depth: 0 })
  run = resume(json.decode<State>(json.encode(first.state)), Fraction(90), deliver)
  expect run.state.values[0].is_near(100.0, 0.02)
  expect first.echoes.is_empty() and run.echoes.is_empty()
}

test "a pulse in the solution arrives through the next delay at a depth of 1" {
  var history = History.constant(Fraction(-90), Fraction(-40), [0.0, 0.0, 0.0])
  for (value, end) in [(1.0, -39), (-1.0, -38), (0.0, 0)] {
    history.jump_to([value, 0.0, 0.0])
    history.hold_until(Fraction(end))
  }

  run = solve(
    [Fraction(90)],
    history,
    Fraction(180),
    (_, _, delayed) => { [0.0, delayed[0][0], delayed[0][1]] },
    Options { depth: 1 },
  )

  expect run.solution.at(51.0) is some([_, peak, _]) and peak.is_near(1.0, 0.001)
  expect run.state.values is [_, b, c] and b.is_near(0.0, 0.001) and c.is_near(1.0, 0.001)
  expect run.echoes.map(echo => echo.time) == [50, 51, 52, 90].map(day => Fraction(day))
}
