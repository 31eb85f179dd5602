// The rates, histories and checks that more than one file of tests uses.

import bytes
import dde {
  Change, Echo, Fraction, History, Options, Run, State, Tolerance, resume, solve, solve_with,
}
import json

pub fn still(_time: F64, values: [F64], _delayed: [List<F64>]) -> List<F64> { values.map(_ => 0.0) }

pub fn unreached(_time: F64, _values: [F64], _delayed: [List<F64>]) -> List<F64> {
  panic("nothing is solved")
}

pub fn decay(_time: F64, values: [F64], _delayed: [List<F64>]) -> List<F64> { [-values[0]] }

// y' = -y(t - d), summed over the delays.
pub fn feedback(_time: F64, _values: [F64], delayed: [List<F64>]) -> List<F64> {
  [-delayed.sum(values => values[0])]
}

// y' = y(t - d), which adds up its own past.
pub fn accumulate(_time: F64, _values: [F64], delayed: [List<F64>]) -> List<F64> { [delayed[0][0]] }

// The second variable adds up what the first one was, a delay ago.
pub fn deliver(_time: F64, _values: [F64], delayed: [List<F64>]) -> List<F64> {
  [0.0, delayed[0][0]]
}

pub fn breed(_time: F64, values: [F64], delayed: [List<F64>]) -> List<F64> {
  [values[0] * (1.0 - delayed[0][0])]
}

// Mackey and Glass's model of blood cells. It's chaotic, so any slip in a saved state would grow.
pub fn blood(_time: F64, cells: [F64], delayed: [List<F64>]) -> List<F64> {
  [0.2 * delayed[0][0] / (1.0 + delayed[0][0].powi(10)) - 0.1 * cells[0]]
}

// Each compartment drains into the next.
pub fn chain(_time: F64, y: [F64], _delayed: [List<F64>]) -> List<F64> {
  List.filled_by(y.size, i => if i == 0 { -y[0] } else { y[i - 1] - y[i] })
}

pub fn starting_at(value: F64) -> History { History(Fraction(0), [value]) }

pub fn held(length: Int, values: [F64]) -> History {
  History.constant(Fraction(-length), Fraction(0), values)
}

// Solves y' = rate(t, y) from time 0.
pub fn solve_plain(
  initial: F64,
  until: Int,
  rate: fn(F64, F64) -> F64,
  options: Options = Options {},
) -> Run {
  history = History(Fraction(0), [initial])
  solve([], history, Fraction(until), (time, y, _) => [rate(time, y[0])], options)
}

// Solves y' = -y(t - 1) until this time, from a history that holds 1.
pub fn feedback_at(time: Fraction, depth: Size = 5, changes: [Change] = []) -> State {
  solve_with([Fraction(1)], held(1, [1.0]), changes, time, feedback, Options { depth }).state
}

// Solves y' = y(t - 1) for one unit of time, and returns what that added, which is the history's
// area.
pub fn area_under(history: History) -> F64 {
  until = history.end.plus(Fraction(1))
  tight = Options { tolerance: Tolerance { relative: 1e-10, absolute: 1e-10 } }
  run = solve([Fraction(1)], history, until, accumulate, tight)
  run.state.values[0] - history.values[0]
}

pub fn tenth_to_the(digits: Size) -> Fraction {
  Fraction.parse("1/1" + "0".repeat(digits)) else panic("it's a fraction")
}

pub fn listed(echoes: [Echo]) -> Text { echoes.map(echo => "{echo.time}@{echo.depth}").join(" ") }

pub fn keeps_limit(run: Run, max_step: Fraction) -> Bool {
  times = run.solution.step_times()
  every i in 1..times.size { not max_step.is_less_than(times[i].minus(times[i - 1])) }
}

// Saves the state and reads it back, in each format.
pub fn reloaded(state: State) -> State {
  from_json = json.decode<State>(json.encode(state))
  from_bytes = bytes.try_decode<State>(bytes.encode(from_json)) else panic("a state reads back")
  expect from_bytes == state
  from_bytes
}

// Lists the echoes that a state of `feedback` goes on to, once it has been saved.
pub fn echoes_until(until: Int, state: State) -> Text {
  listed(resume(reloaded(state), Fraction(until), feedback).echoes)
}
