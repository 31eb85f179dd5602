// Solves differential equations whose rates depend on earlier states.
//
// The caller gives a rate function, fixed delays and the history before the start. Kinks in that
// history echo forward through the delays, and the solver steps exactly onto each echo.

pub module

import ./src/fraction
import ./src/history
import ./src/problem
import ./src/solution as solutions { solution_of }
import ./src/state as states { initial_state, run_until }
import ./src/tolerance

pub type Fraction = fraction.Fraction
pub type History = history.History
pub type Options = states.Options
pub type Problem = problem.Problem
pub type Sizes = problem.Sizes
pub type Solution = solutions.Solution
pub type Span = problem.Span
pub type State = states.State
pub type Tolerance = tolerance.Tolerance

// `depth` is the fewest delays that lead here from a kink in the history.
pub data Echo { time: Fraction, depth: Size }

pub data Run {
  solution: Solution,
  // The echoes after the run's start and up to its end, in order, with each time listed once.
  echoes: List<Echo>,
  state: State,
}

// Solves from the end of the history until the given time.
//
// `rate(time, values, delayed)` returns each variable's rate of change, where `delayed[k]` holds
// the values at `time - delays[k]`. It's also called for steps that are then rejected, so its times
// aren't in order.
pub fn solve<E>(
  delays: [Fraction],
  history: History,
  until: Fraction,
  rate: fn(F64, [F64], [List<F64>]) -> List<F64> fails E,
  options: Options = Options {},
) -> Run fails Problem | E {
  resume(initial_state(delays, history, options), until, rate)
}

// Carries on from an earlier run's state, with that run's delays and options.
pub fn resume<E>(
  take state: State,
  until: Fraction,
  rate: fn(F64, [F64], [List<F64>]) -> List<F64> fails E,
) -> Run fails Problem | E {
  span = Span { from: state.time(), to: until }
  (trail, next) = run_until(state, until, rate)
  echoes = trail.echoes.map(echo => Echo { time: trail.grid.time_of(echo.tick), depth: echo.depth })
  solution = solution_of(span, trail.grid, trail.pieces, trail.echoes, next.values)
  Run { solution, echoes, state: next }
}
