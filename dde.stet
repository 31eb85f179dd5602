// Solves differential equations whose rates depend on earlier states.
//
// The caller gives a rate function, fixed delays and the history before the start. Kinks in that
// history echo forward through the delays, and the solver steps exactly onto each echo.

pub module

import ./src/change { are_sound, verify_changes }
import ./src/fraction { is_less }
import ./src/history
import ./src/problem
import ./src/run as runs { keeps_rules, run_from, starts_with }
import ./src/setup as setups { Setup, first_changes_are_all }
import ./src/solution as solutions
import ./src/state as states { continues, initial_state, run_until }
import ./src/tolerance

pub type Action = change.Action
pub type BadChange = change.BadChange
pub type Change = change.Change
pub type Echo = runs.Echo
pub type Event = solutions.Event
pub type Flaw = change.Flaw
pub type Fraction = fraction.Fraction
pub type History = history.History
pub type Operand = change.Operand
pub type Options = states.Options
pub type Problem = problem.Problem
pub type Repeat = change.Repeat
pub type Run = runs.Run
pub type Sizes = problem.Sizes
pub type Solution = solutions.Solution
pub type Span = problem.Span
pub type State = states.State
pub type Tolerance = tolerance.Tolerance
pub type TooDeep = states.TooDeep

// A solution keeps every step, so a run whose steps have shrunk to almost nothing would fill the
// memory. This many take a few seconds, and about half a gigabyte for one variable.
pub const default_step_limit = 5_000_000

// Solves from the end of the history until the given time.
//
// `rate(time, values, delayed)` returns each variable's rate of change, where `delayed[k]` holds
// the values at `time - delays[k]`. It's also called for steps that are then rejected, so its times
// aren't in order.
//
// A run that needs more than `step_limit` steps fails as `:too_many_steps`.
pub fn solve<E>(
  delays: [Fraction],
  history: History,
  until: Fraction,
  rate: fn(F64, [F64], [List<F64>]) -> List<F64> fails E,
  options: Options = Options {},
  step_limit: Size = default_step_limit,
) -> Run fails Problem | E {
  claim if succeeds { keeps_rules(result, Setup { delays, history, options }) }
  claim if succeeds { result.solution.step_count() <= step_limit }
  claim if succeeds { result.solution.start == history.end }
  claim if succeeds {
    result.solution.end == until and result.state.time() == until
  }

  claim if is_less(until, history.end) { fails }
  claim if history.missing_span(delays) is some(missing) {
    fails Problem.short_history(span) and span == missing
  }

  // Once solving has begun, the caller's own rate function could fail with any Problem.
  claim if fails Problem.short_history(_) and resume never called {
    history.missing_span(delays) is not none
  }

  resume(initial_state(delays, history, options), until, rate, step_limit)
}

// Carries on from an earlier run's state, with its delays, its options and its changes to come.
pub fn resume<E>(
  take state: State,
  until: Fraction,
  rate: fn(F64, [F64], [List<F64>]) -> List<F64> fails E,
  step_limit: Size = default_step_limit,
) -> Run fails Problem | E {
  claim every setup: Setup {
    if succeeds and continues(old state, setup) {
      keeps_rules(result, setup) and starts_with(result, [])
    }
  }

  claim if succeeds { result.solution.step_count() <= step_limit }
  claim if succeeds { result.solution.start == old state.time() }
  claim if succeeds {
    result.solution.end == until and result.state.time() == until
  }

  claim if is_less(until, old state.time()) { fails Problem.not_forward(_) }

  run_from(state, [], until, rate, step_limit)
}

// Solves as `solve` does, and makes these changes on the way. They needn't be in order of time, and
// those at the same time are made in the order given. The state keeps any that come after `until`.
pub fn solve_with<E>(
  delays: [Fraction],
  history: History,
  changes: [Change],
  until: Fraction,
  rate: fn(F64, [F64], [List<F64>]) -> List<F64> fails E,
  options: Options = Options {},
  step_limit: Size = default_step_limit,
) -> Run fails Problem | BadChange | E {
  claim if succeeds {
    keeps_rules(result, Setup { delays, history, options, changes })
      and starts_with(result, changes)
  }

  claim if succeeds { result.solution.step_count() <= step_limit }
  claim if succeeds { result.solution.start == history.end }
  claim if succeeds {
    result.solution.end == until and result.state.time() == until
  }

  claim if is_less(until, history.end) or not are_sound(changes, history.end, history.values.size) {
    fails
  }

  claim if history.missing_span(delays) is some(missing) {
    fails Problem.short_history(span) and span == missing
  }

  claim if fails Problem.short_history(_) and resume_with never called {
    history.missing_span(delays) is not none
  }

  proof first_changes_are_all(Setup { delays, history, options }, changes)
  resume_with(initial_state(delays, history, options), changes, until, rate, step_limit)
}

// Carries on as `resume` does, with more changes at the state's time or later. At a tie, they come
// after those that were given earlier.
pub fn resume_with<E>(
  take state: State,
  changes: [Change],
  until: Fraction,
  rate: fn(F64, [F64], [List<F64>]) -> List<F64> fails E,
  step_limit: Size = default_step_limit,
) -> Run fails Problem | BadChange | E {
  claim every setup: Setup {
    if succeeds and continues(old state, setup) {
      keeps_rules(result, setup.adding(changes)) and starts_with(result, changes)
    }
  }

  claim if succeeds { result.solution.step_count() <= step_limit }
  claim if succeeds { result.solution.start == old state.time() }
  claim if succeeds {
    result.solution.end == until and result.state.time() == until
  }

  claim if is_less(until, old state.time()) { fails }
  claim if not are_sound(changes, old state.time(), old state.values.size) {
    fails BadChange(_) and run_until never called
  }

  verify_changes(changes, state.time(), state.values.size)
  run_from(state, changes, until, rate, step_limit)
}
