// A short run costs little, however much its state holds. These tests run out of time if each run
// goes through its whole state.

import dde { Change, Fraction, History, Options, State, resume, resume_with, solve, solve_with }

const delay = 200_000
const stages = 50_000

fn climb(_time: F64, _values: [F64], _delayed: [List<F64>]) -> List<F64> { [1.0] }

fn expect_quick_stages(take state: State) {
  (start, before) = (state.time(), state.values[0])
  for stage in 1..=stages {
    state = resume(state, start.plus(Fraction(stage)), climb).state
  }

  expect state.values[0].is_near(before + F64(stages), 1e-3)
}

test "a state that holds many steps can go on in many stages" {
  history = History.constant(Fraction(-delay), Fraction(0), [1.0])
  options = Options { max_step: Fraction(1) }
  expect_quick_stages(solve([Fraction(delay)], history, Fraction(delay), climb, options).state)
}

test "so can one that holds many kinks, with an echo in each stage" {
  var history = History(Fraction(0), [1.0])
  for time in 1..=delay { history.hold_until(Fraction(time)) }
  expect_quick_stages(solve([Fraction(delay), Fraction(1)], history, history.end, climb).state)
}

test "so can one that holds many changes, with one more in each stage" {
  changes = List.filled_by(stages, i => Change.add(Fraction(2 * stages - i), 0, 1.0))
  var state = solve_with([], History(Fraction(0), [0.0]), changes, Fraction(0), climb).state
  for stage in 1..=stages {
    state = resume_with(state, [Change.add(Fraction(stage), 0, 1.0)], Fraction(stage), climb).state
  }

  expect state.values[0].is_near(2.0 * F64(stages), 1e-3)
}
