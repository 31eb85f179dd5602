// Runs a repeating harvest for a long time at a very great depth, at once and in saved stages.

import dde { Change, Fraction, History, Options, State, resume, solve_with }
import json

fn breed(_time: F64, values: [F64], delayed: [List<F64>]) -> List<F64> {
  [values[0] * (1.0 - delayed[0][0])]
}

fn harvested_until(until: Int) -> State {
  history = History.constant(Fraction(-1), Fraction(0), [0.5])
  harvest = Change.multiply(Fraction(1), 0, 0.9).repeated(Fraction(1))
  solve_with([Fraction(1)], history, [harvest], Fraction(until), breed, Options {
    depth: 1_000_000,
  }).state
}

fn saved(state: State) -> Text {
  text = json.encode(state)
  if text.size >= 3000 { panic("the state has grown") }
  if not state.values[0].is_near(0.84180, 0.0001) { panic("the population is wrong") }
  text
}

fn main() {
  _ = saved(harvested_until(100_000))

  var state = harvested_until(100)
  for stage in 101..=30_100 {
    state = resume(json.decode<State>(saved(state)), Fraction(stage), breed).state
  }
}
