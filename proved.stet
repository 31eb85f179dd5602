// Laws about the package as a caller uses it. Nothing runs these functions.

import ./dde { Change, Fraction, History, Options, Tolerance }
import ./src/proofs/laws {
  first_echoes_are_met, has_first_echoes, is_by, is_made_once, same_echoes,
  same_setup_has_same_echoes, stopping_changes_no_echo, stopping_loses_no_change,
}
import ./src/run { keeps_rules }
import ./src/setup { Setup }

// A generic function is only proved for the closures that it's given. A port can answer anything,
// so these stand for whatever a caller's functions return, and for their failing.
port Caller {
  rate(time: F64, values: [F64], delayed: [List<F64>]) -> List<F64>?
  values_at(time: F64) -> List<F64>?
}

pub data GaveUp {}

fn any_rate(time: F64, values: [F64], delayed: [List<F64>]) -> List<F64> {
  Caller.rate(time, values, delayed) else fail GaveUp {}
}

pub fn any_curve(from: Fraction, to: Fraction, tolerance: Tolerance) -> History {
  claim if succeeds { result.start == from and result.end == to }

  History.curve(from, to, time => Caller.values_at(time) else fail GaveUp {}, tolerance)
}

pub fn stopping_gives_the_same_echoes(
  delays: [Fraction],
  history: History,
  pause: Fraction,
  until: Fraction,
  options: Options,
) -> ProofOnly<Bool> {
  claim if succeeds { result }

  whole = dde.solve(delays, history, until, any_rate, options)
  first = dde.solve(delays, history, pause, any_rate, options)
  second = dde.resume(copy first.state, until, any_rate)
  proof stopping_changes_no_echo(Setup { delays, history, options }, [], whole, first, second)
  proof_only(same_echoes(whole.echoes, first.echoes + second.echoes))
}

// The same holds with a schedule, of which any part may be held back until the pause.
pub fn adding_changes_later_gives_the_same_echoes(
  delays: [Fraction],
  history: History,
  early: [Change],
  late: [Change],
  pause: Fraction,
  until: Fraction,
  options: Options,
) -> ProofOnly<Bool> {
  claim if succeeds { result }

  whole = dde.solve_with(delays, history, early + late, until, any_rate, options)
  first = dde.solve_with(delays, history, early, pause, any_rate, options)
  second = dde.resume_with(copy first.state, late, until, any_rate)
  proof stopping_changes_no_echo(
    Setup { delays, history, options, changes: early },
    late,
    whole,
    first,
    second,
  )
  proof_only(same_echoes(whole.echoes, first.echoes + second.echoes))
}

// Whatever the first depth was, the later run is as if the new one had been given all along.
pub fn a_new_depth_gives_its_own_echoes(
  delays: [Fraction],
  history: History,
  changes: [Change],
  pause: Fraction,
  until: Fraction,
  options: Options,
  depth: Size,
) -> ProofOnly<Bool> {
  claim if succeeds { result }

  spec before = Setup { delays, history, options, changes }
  first = dde.solve_with(delays, history, changes, pause, any_rate, options)
  changed = dde.resume(first.state.with_depth(depth), until, any_rate)
  other = dde.solve_with(delays, history, changes, pause, any_rate, Options { ..options, depth })
  all_along = dde.resume(other.state, until, any_rate)
  proof same_setup_has_same_echoes(before.with_depth(depth), changed, all_along)
  proof_only(same_echoes(changed.echoes, all_along.echoes))
}

// A limit that's lost would let a step pass over the very season that it was set for. Here it has
// to outlast a stop, both other options and new changes.
pub fn a_new_longest_step_stays(
  delays: [Fraction],
  history: History,
  changes: [Change],
  stops: [Fraction; 3],
  max_step: Fraction,
  options: Options,
) -> ProofOnly<Bool> {
  claim if succeeds { result }

  spec limited = Setup { delays, history, options: Options {} }.with_max_step(max_step)
  first = dde.solve(delays, history, stops[0], any_rate)
  second = dde.resume(first.state.with_max_step(max_step), stops[1], any_rate)
  state = (copy second.state).with_tolerance(options.tolerance).with_depth(options.depth)
  third = dde.resume_with(state, changes, stops[2], any_rate)
  prove keeps_rules(
    third,
    limited.with_tolerance(options.tolerance).with_depth(options.depth).adding(changes),
  )
  proof_only(
    second.solution.has_steps_within(max_step) and third.solution.has_steps_within(max_step)
  )
}

// A dose that's missed or given twice would do the most harm. This doesn't rest on how `falls_at`
// is defined, and it reads the lists that a caller gets.
pub fn no_dose_is_missed_or_repeated(
  delays: [Fraction],
  history: History,
  time: Fraction,
  pause: Fraction,
  until: Fraction,
) -> ProofOnly<Bool> {
  claim if succeeds and is_by(time, until) { result }

  changes: List<Change> = [Change.add(time, 0, 1.0)]
  first = dde.solve_with(delays, history, changes, pause, any_rate)
  second = dde.resume(copy first.state, until, any_rate)
  (before, after) = (first.solution.events(), second.solution.events())
  proof stopping_loses_no_change(
    Setup { delays, history, options: Options {}, changes },
    first,
    second,
    before,
    after,
  )
  proof_only(is_made_once(time, before + after))
}

// The sharpest kinks are one delay after a joint, and stepping over one would do the most harm.
// This doesn't rest on how `has_echo` is defined.
pub fn no_first_echo_is_missed(
  delays: [Fraction],
  history: History,
  until: Fraction,
) -> ProofOnly<Bool> {
  claim if succeeds { result }

  run = dde.solve(delays, history, until, any_rate)
  times = run.solution.step_times()
  proof first_echoes_are_met(Setup { delays, history, options: Options {} }, run, times)
  proof_only(has_first_echoes(times, delays, history, until))
}
